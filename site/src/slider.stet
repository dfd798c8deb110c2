// A slider that fingers can scroll past. The browser moves one as soon as it's touched, and goes on
// moving it during a scroll. So this follows each touch of the page, from the first finger down to
// the last finger up, and puts the numbers back if the browser cancels it, as it does to scroll.
import browser
import page

// The fingers that are down anywhere on the page, until their touch is canceled.
var fingers = Set<Int>()
var is_canceled = false

// What each slider that this touch has moved was at before, by the slider's id.
var before_touch = Map<Text, Int>()

task follow_touches {
  // A finger that joins a scroll has no pointer events, so only this tells it from a new touch.
  document.on_touchstart(event => {
    if event.touches.size == event.changed_touches.size { @is_canceled = false }
  }, passive: true)

  // A pen counts as a finger, since it scrolls as one does.
  document.on_pointerdown(event => {
    if event.pointer_type != "mouse" { @fingers.add(event.pointer_id) }
  })

  document.on_pointerup(event => { @fingers.swap_remove(event.pointer_id) })
  document.on_pointercancel(_ => {
    @is_canceled = true
    @fingers.clear()
  })

  // A button that's pressed by a key or the mouse builds on what the fingers have done, and may
  // give the sliders other numbers to stand for.
  document.on_click(_ => @before_touch.clear(), capture: true)
}

// `on.settle` is called when a touch, a drag or a key's move is over, perhaps more than once.
pub view Slider(number: Int, on.slide: Int, on.settle, ...input) {
  var id = page.uuid()
  var drawn: HTMLInputElement? = none
  var has_finger = false

  // A slider that was removed in the middle of a touch never saw it end.
  task forget_touch { @before_touch.clear() }

  task end_touch {
    run while @fingers.is_empty() and @before_touch.has(@id)

    if @before_touch.swap_remove(@id) is some(before) and @is_canceled { on.slide(before) }
    settle()
  }

  fn mount(field: HTMLInputElement) {
    @drawn = field

    // These are passive, since otherwise a slider holds on to fingers that should scroll.
    field.on_touchstart(_ => @has_finger = true, passive: true)
    field.on_touchmove(_ => @has_finger = true, passive: true)
    field.on_touchend(_ => @has_finger = false, passive: true)
    field.on_touchcancel(_ => @has_finger = false, passive: true)

    // The browser would cancel a mouse's drag too, to drag any text that's selected around it.
    field.on_dragstart(event => event.prevent_default())
  }

  fn slide(to: Int) {
    if @has_finger and @is_canceled {
      // The browser has already moved the thumb.
      if @drawn is some(field) { field.value = "{number}" }
      return
    }

    if @has_finger and not @before_touch.has(@id) { @before_touch[@id] = number }
    on.slide(to)
  }

  fn settle() {
    if @before_touch.is_empty() { on.settle() }
  }

  <input
    type="range"
    ...
    value={number}
    on.input={slide(value)}
    on.change={settle()}
    on.pointerup={settle()}
    on.mount={mount(element)}
  />
}
