import ./first_surveys

fn smiling() -> Puzzle {
  Puzzle.of(first_surveys.all()[0]) else panic("it should be fair")
}

test "a fault that's too small to see makes no puzzle" {
  faint = Truth { ..first_surveys.all()[0], fault: some(:tide(each(0.2, 0.9))) }
  expect Puzzle.of(faint) is none
}

test "nothing is revealed or corrected before an answer" {
  var asked = smiling()
  before = asked.survey()
  asked.show_gaps()
  asked.set_corrected(true)
  expect asked.revealed() is none and asked.survey() == before

  asked.answer(:tide)
  expect asked.revealed() == first_surveys.all()[0] and asked.survey() == before
  asked.set_corrected(true)
  expect tell.shown_by(asked.survey()) == Answer.nothing
}

test "the first answer stays, with help just if the gaps came before it" (had_help: Bool) {
  var asked = smiling()
  if had_help { asked.show_gaps() }
  asked.answer(:tilt)
  asked.show_gaps()
  asked.answer(:too_fast)
  expect asked.reply == Reply { given: :tilt, right: :too_fast, had_help }
}
