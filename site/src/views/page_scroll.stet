// Scrolling the page just far enough to show something.
import browser
import ../placing/framing { Span }

// What's shown is kept this many pixels inside the window.
const window_margin = 4

// How far the page was scrolled when it was last drawn. Tab scrolls it to where a tag lies before
// the pan, which may be far outside the frame, and `show` undoes that.
var scrolled = 0.0

pub fn watch() {
  @scrolled = window.scroll_y
  window.on_scroll(_ => @scrolled = window.scroll_y)
}

// `wanted` is in pixels from the top of the page.
pub fn show(wanted: Span) {
  visible = Span.between(@scrolled, @scrolled + window.inner_height)
  window.scroll_to(
    top: visible.from + framing.shift(visible, wanted, window_margin),
    behavior: :instant,
  )
}
