// A button that leads on puts something else under the pointer, where the second half of a double
// tap or click would land. So the point that was pressed is covered for a moment.
import browser

const second_half_time = 500ms
const second_half_pixels = 50

// In pixels from the window's top left corner.
data ScreenPoint { x: F64, y: F64 }

// This is none if the last press was a key's.
var last_press: ScreenPoint? = none
var covered: ScreenPoint? = none

task follow_presses {
  document.on_pointerup(event => @last_press = ScreenPoint { x: event.client_x, y: event.client_y })
  document.on_keydown(_ => @last_press = none, capture: true)
}

pub action ignore_second_half() {
  restart if running

  @covered = @last_press

  // The time starts once the page is drawn, or on a slow phone the drawing could use it all up.
  await next_draw()
  await sleep(second_half_time)
  @covered = none
}

// Preventing these keeps the focus where it is, and stops a finger that outstays the cover from
// tapping what's under it.
pub view Cover() {
  if @covered is some(point) {
    <div
      class="cover"
      role="presentation"
      style.left="{point.x}px"
      style.top="{point.y}px"
      style.width="{2 * second_half_pixels}px"
      on.mousedown.prevent={}
      on.touchstart.prevent={}
    ></div>
  }
}
