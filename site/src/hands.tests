// Helpers for page tests, which press, drag and scroll with the mouse or with fingers.
import test_tabs { BrowserTab, css }
import ./controls { distance }
import ./reading { scrolled }

pub type Hand = mouse | finger

// In pixels from the window's top left corner, so it stays put as the page scrolls.
pub data Pixel { x: F64, y: F64 }

pub fn Pixel.plus(self, right: F64, down: F64) -> Pixel { Pixel { x: @x + right, y: @y + down } }

// The point that's this share of the way across a control.
pub fn along(tab: BrowserTab, control: Str, share: F64) -> Pixel {
  box = tab.bounding_box(control)
  Pixel { x: box.x + box.width * share, y: box.y + box.height / 2.0 }
}

// Where a slider's thumb is when it has this value. A thumb is about 20 pixels wide.
pub fn thumb_at(tab: BrowserTab, slider: Str, value: Int) -> Pixel {
  (least, most) = if slider == distance { (160, 600) } else { (1450, 1550) }
  share = F64(value - least) / F64(most - least)
  along(tab, slider, share).plus(10.0 - 20.0 * share, 0.0)
}

// Every other gesture is made of `put`, `slide` and `lift`, which take whatever is at their point.
pub fn put(tab: BrowserTab, hand: Hand, at: Pixel, finger: Int = 1) {
  if hand == :mouse {
    slide(tab, hand, at)
    tab.pointer_down()
  } else {
    tab.finger_down(css("html"), at.x, at.y + scrolled(tab), finger: finger)
  }
}

pub fn slide(tab: BrowserTab, hand: Hand, to: Pixel, finger: Int = 1) {
  if hand == :mouse {
    tab.point_at(css("html"), to.x, to.y + scrolled(tab))
  } else {
    tab.finger_move(css("html"), to.x, to.y + scrolled(tab), finger: finger)
  }
}

pub fn lift(tab: BrowserTab, hand: Hand, finger: Int = 1) {
  if hand == :mouse { tab.pointer_up() } else { tab.finger_up(finger: finger) }
}

pub fn press_at(tab: BrowserTab, hand: Hand, at: Pixel) {
  put(tab, hand, at)
  lift(tab, hand)
}

// Presses a slider at the first of these values, and drags it through the rest without letting go.
pub fn hold(tab: BrowserTab, hand: Hand, slider: Str, values: [Int], finger: Int = 1) {
  // This brings the slider onto the screen.
  tab.hover(slider)
  for number, value in values {
    at = thumb_at(tab, slider, value)
    if number == 0 {
      put(tab, hand, at, finger: finger)
    } else {
      slide(tab, hand, at, finger: finger)
    }

    expect tab.value(slider) == "{value}"
  }
}

pub fn drag(tab: BrowserTab, hand: Hand, slider: Str, values: [Int]) {
  hold(tab, hand, slider, values)
  lift(tab, hand)
}

// Scrolls the page with a finger that comes down this far along a control.
pub fn swipe_up_from(tab: BrowserTab, control: Str, share: F64) {
  // Near the top of the screen, the finger would have no room.
  scroll_until(tab, control, 450)
  (top, start) = (scrolled(tab), along(tab, control, share))
  put(tab, :finger, start)
  slide(tab, :finger, start.plus(2.0, -76.0))
  lift(tab, :finger)
  expect scrolled(tab) > top
}

// Scrolls until a control's bottom edge is this far down the screen, or as near as the page allows.
pub fn scroll_until(tab: BrowserTab, control: Str, bottom: Int) {
  tab.hover(control)
  box = tab.bounding_box(control)
  tab.scroll_by(control, 0.0, box.y + box.height - F64(bottom))
}
