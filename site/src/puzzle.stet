// One survey that's put to the trainee. It keeps its truth hidden until she has answered.
import ./fault { Truth }
import ./survey { Survey }
import ./tell { Answer }

pub data Reply { given: Answer, right: Answer, had_help: Bool }

pub fn Reply.is_right(self) -> Bool { @given == @right }

pub fn Reply.mark(self) -> Text {
  outcome = if @is_right() { "Right" } else { "Wrong" }
  if @had_help { "{outcome}, with help" } else { outcome }
}

pub type Puzzle {
  truth: Truth,
  pub readonly reply: Reply? = none,
  pub readonly shows_gaps: Bool = false,
  pub readonly is_corrected: Bool = false,
}
  claim tell.is_fair(@truth.survey(), @truth.answer())
  claim if @reply is some(reply) {
    reply.right == @truth.answer() and @shows_gaps
  } else {
    not @is_corrected
  }
  claim every method { identical(@truth, old @truth) }
  // Her first answer is final, and so is its mark of help.
  claim every method { old @reply is none or @reply == old @reply }
  // She can't shed the mark by hiding the gaps again.
  claim every method { @shows_gaps or not old @shows_gaps }

// Only claims can call this, so it gives nothing away.
pub spec fn hidden(puzzle: Puzzle) -> Truth { puzzle.truth }

// This is none if the survey wouldn't be fair.
pub fn Puzzle.of(truth: Truth) -> Puzzle? {
  claim (result is not none) == tell.is_fair(truth.survey(), truth.answer())
  claim if result is some(made) {
    identical(hidden(made), truth) and made.reply is none and not made.shows_gaps
  }

  if tell.shown_by(truth.survey()) == truth.answer() { Puzzle { truth } } else { none }
}

// The soundings to draw.
pub fn Puzzle.survey(self) -> Survey {
  claim identical(result, if @is_corrected { @truth.corrected() } else { @truth.survey() })
  claim if @reply is none { tell.is_fair(result, @truth.answer()) }

  if @is_corrected { @truth.corrected() } else { @truth.survey() }
}

pub fn Puzzle.revealed(self) -> Truth? {
  claim (result is none) == (@reply is none)
  claim if result is some(truth) { identical(truth, @truth) }

  if @reply is none { none } else { @truth }
}

pub fn Puzzle.show_gaps(edit self) {
  claim @shows_gaps and @reply == old @reply and @is_corrected == old @is_corrected

  @shows_gaps = true
}

pub fn Puzzle.answer(edit self, given: Answer) {
  claim if old @reply is none {
    @reply == Reply { given, right: @truth.answer(), had_help: old @shows_gaps }
  }

  if @reply is not none { return }
  @reply = Reply { given, right: @truth.answer(), had_help: @shows_gaps }
  @shows_gaps = true
}

pub fn Puzzle.set_corrected(edit self, is_on: Bool) {
  claim @is_corrected == (is_on and @reply is not none)
  claim @reply == old @reply and @shows_gaps == old @shows_gaps

  if @reply is not none { @is_corrected = is_on }
}

// Until she answers, two truths that give the same soundings and lost beams can't be told apart.
pub proof fn only_soundings_show(a: Puzzle, b: Puzzle) {
  require a.reply is none, b.reply is none, identical(hidden(a).survey(), hidden(b).survey())
  claim identical(a.survey(), b.survey()) and identical(a.revealed(), b.revealed())
  claim a.is_corrected == b.is_corrected

  // The harm would be to ask what the soundings can't tell her.
  claim hidden(a).answer() == hidden(b).answer()

  (one, other) = (hidden(a).answer(), hidden(b).answer())
  if one != other { tell.no_other_tell_shows(hidden(a).survey(), one, other) }
}
