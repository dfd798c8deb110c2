// What the passes of lessons 3 and 4 are called. This says nothing of where their ships are.

// A pass's `color_class` gives it its color, in passes.css.
pub table PassName | label: Str    | color_class: Literal {
  left             | "Left pass"   | "left-pass"
  middle           | "Middle pass" | "middle-pass"
  right            | "Right pass"  | "right-pass"
}
