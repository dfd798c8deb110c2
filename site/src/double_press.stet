// A button that leads on puts something else under the pointer, where the second half of a double
// tap or click would land. So the spot that was pressed is covered for a moment.
import browser

const second_half_time = 500ms
const second_half_pixels = 50

// In pixels from the window's top left corner.
data Spot { x: F64, y: F64 }

// This is none if the last press was a key's.
var last_press: Spot? = none
var covered: Spot? = none

task follow_presses {
  document.on_pointerup(event => @last_press = Spot { x: event.client_x, y: event.client_y })
  document.on_keydown(_ => @last_press = none, capture: true)
}

pub action ignore_second_half() {
  restart if running

  @covered = @last_press

  // The time starts once the page is drawn, or on a slow phone the drawing could use it all up.
  await next_draw()
  await sleep(second_half_time)
  @covered = none
}

// A button calls this once it has led to another lesson, water, site or survey.
pub fn lead_to_title() {
  ignore_second_half()
  Window.focus("lesson-title")
}

// Preventing these keeps the focus where it is, and stops a finger that outstays the cover from
// tapping what's under it.
pub view Cover() {
  if @covered is some(spot) {
    <div
      class="cover"
      role="presentation"
      style.left="{spot.x}px"
      style.top="{spot.y}px"
      style.width="{2 * second_half_pixels}px"
      on.mousedown.prevent={}
      on.touchstart.prevent={}
    ></div>
  }
}
