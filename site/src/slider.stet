// A slider that fingers can scroll past. The browser moves one as soon as it's touched, and goes on
// moving it during a scroll. This passes its events to gesture.stet, which says what to do.
import browser
import page
import ./gesture { Tracker }

var tracker = Tracker()

// In an `on.slide` handler, this is the number of the gesture that the move belongs to.
pub fn gesture_number() -> Int { @tracker.number }

task follow_touches {
  // A pen counts as a finger, since it scrolls as one does.
  document.on_pointerdown(event => {
    if event.pointer_type != "mouse" { @tracker.hear(:finger_down(event.pointer_id)) }
  })

  document.on_pointerup(event => @tracker.hear(:finger_up(event.pointer_id)))
  document.on_pointercancel(_ => @tracker.hear(:cancel))

  // A finger that joins a scroll has no pointer events, so only this tells it from a new touch.
  document.on_touchstart(event => {
    if event.touches.size == event.changed_touches.size { @tracker.hear(:new_touch) }
  }, passive: true)

  document.on_click(_ => @tracker.keep_moves(), capture: true)
}

pub view Slider(number: Int, on.slide: Int, ...input) {
  var id = page.uuid()
  var drawn: HTMLInputElement? = none

  task go_back {
    run while @tracker.way_back(@id) is some(start)

    on.slide(start)
    @tracker.went_back(@id)
  }

  fn mount(field: HTMLInputElement) {
    @drawn = field
    @tracker.slider_appeared()

    // These are passive, since otherwise a slider holds on to fingers that should scroll.
    field.on_touchstart(_ => @tracker.finger_on(@id), passive: true)
    field.on_touchmove(_ => @tracker.finger_on(@id), passive: true)
    field.on_touchend(_ => @tracker.finger_off(@id), passive: true)
    field.on_touchcancel(_ => @tracker.finger_off(@id), passive: true)

    // The browser would cancel a mouse's drag too, to drag any text that's selected around it.
    field.on_dragstart(event => event.prevent_default())
  }

  fn slide(to: Int) {
    if @tracker.accept_move(@id, number) {
      on.slide(to)
    } else if @drawn is some(field) {
      // The browser has already moved the thumb.
      field.value = "{number}"
    }
  }

  <input
    type="range"
    ...
    value={number}
    on.input={slide(value)}
    on.change={@tracker.release()}
    on.pointerup={@tracker.release()}
    on.mount={mount(element)}
  />
}
