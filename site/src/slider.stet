// A slider that a finger can scroll past.

// The fingers that are on any slider.
var fingers = Set<Int>()

// The browser moves a slider as soon as it's touched, and cancels the touch if the finger turns out
// to be scrolling or zooming. This then puts the number back. `on.settle` is called when a drag or
// a key's move is over, perhaps more than once. Drags by several fingers are over when the last is.
pub view Slider(number: Int, on.slide: Int, on.settle, ...input) {
  var before_press = number

  // A slider that was removed from under a finger never heard it lift.
  task forget_fingers { @fingers.clear() }

  fn press(pointer: PointerEvent) {
    @before_press = number
    if pointer.touch { @fingers.add(pointer.id) }
  }

  fn release(pointer: PointerEvent) {
    @fingers.swap_remove(pointer.id)
    settle()
  }

  fn settle() {
    if @fingers.is_empty() { on.settle() }
  }

  <input
    type="range"
    ...
    value={number}
    on.input={on.slide(value)}
    on.change={settle()}
    on.pointerdown={press(event)}
    on.pointerup={release(event)}
    on.pointercancel={
      on.slide(@before_press)
      release(event)
    }
  />
}
