// The printed chart, which lies under all else and is seldom painted again.
import ../drawing/sheet { Light }
import ../making/geography { Geography }
import ./canvas { Canvas, surface }

pub view SheetLayer(printed: Geography, light: Light, is_hatched: Bool) {
  live layer = surface()

  task print {
    restart on @layer.wipes, is_hatched

    sheet.draw(@layer.fresh_pen() else return, printed, light, is_hatched)
  }

  <Canvas layer={@layer} class="sheet-{light.name}" aria-hidden="true"/>
}
