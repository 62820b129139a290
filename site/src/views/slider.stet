// A slider that a finger can scroll the page from. The browser's own takes a value as soon as it's
// touched, so this one holds that back until the touch turns out to be a tap or a sideways drag.
import vectors { Vec2, vec2 }
import ../double_press

// By the time a finger has gone this many pixels, the browser has decided whether to scroll.
const slack = 16.0

type Grip =
  | free  // The slider takes each value as it comes.
  | unsure(from: Vec2<F64>, held: Int?)
  | ignored  // The page is scrolling, or the touch was meant for a button.

pub view Slider(position: Int, on.slide: Int, ...input) {
  var grip = Grip.free
  live thumb: Int = if @grip is :unsure(_, some(held)) { held } else { position }

  fn press(event: PointerEvent) {
    @grip = if not (event.touch or event.pen) {
      :free
    } else if double_press.is_second_half(event) {
      :ignored
    } else {
      :unsure(place_of(event), none)
    }
  }

  fn offer(chosen: Int) {
    match @grip {
      :free => on.slide(chosen)
      :unsure(from, _) => @grip = :unsure(from, chosen)
      :ignored => {}
    }
  }

  fn accept() {
    :unsure(_, held) = @grip else return
    @grip = :free
    if held is some(chosen) { on.slide(chosen) }
  }

  <input
    type="range"
    value={@thumb}
    on.input={offer(value)}
    on.mousedown={if double_press.is_second_half(event) { event.prevent_default() }}
    on.pointerdown={press(event)}
    on.pointermove={
      if @grip is :unsure(from, _) and is_sideways(place_of(event) - from) { accept() }
    }
    on.pointerup={accept()}
    on.pointercancel={@grip = :ignored}
    on.touchend={@grip = :free}
    on.touchcancel={@grip = :free}
    on.keydown={@grip = :free}
    ...
  />
}

fn place_of(event: PointerEvent) -> Vec2<F64> { vec2(event.client_x, event.client_y) }

fn is_sideways(moved: Vec2<F64>) -> Bool { moved.x.abs() > max(slack, 2.0 * moved.y.abs()) }
