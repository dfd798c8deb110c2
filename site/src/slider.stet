// A slider that a finger can scroll past.

// The browser moves a slider as soon as it's touched, and cancels the touch if the finger turns out
// to be scrolling or zooming. This then puts the number back.
pub view Slider(number: Int, on.slide: Int, ...input) {
  var before_press = number

  <input
    type="range"
    ...
    value={number}
    on.input={on.slide(value)}
    on.pointerdown={@before_press = number}
    on.pointercancel={on.slide(@before_press)}
  />
}
