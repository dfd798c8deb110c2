// A lesson's title, which takes the focus whenever a button leads on.
import ./double_press

pub view Title(children: view()) {
  <h2 id="lesson-title" tabindex="-1">children()</h2>
}

// A button calls this once it has led to another lesson, water, site or survey. The page moves, so
// this also sees to the second half of a double press.
pub fn lead_to_title() {
  double_press.ignore_second_half()
  Window.focus("lesson-title")
}
