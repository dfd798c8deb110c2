// The rounds that the trainee has opened in lesson 4, and where she is in each.
import ./deal { RoundNumber, last_round, round_size }
import ./puzzle { Puzzle, hidden }
import ./tell { Answer }

pub type Position = Int where 0 <= it < round_size

pub type Round {
  pub readonly puzzles: List<Puzzle>,
  pub readonly position: Position = 0,
  pub readonly shows_summary: Bool = false,
}
  claim @puzzles.size == round_size
  // No survey is skipped, and the summary waits for every answer.
  claim every earlier in 0..@position { @puzzles[earlier].reply is not none }
  claim if @shows_summary {
    every asked in @puzzles { asked.reply is not none }
  }

pub fn Round.puzzle(self) -> Puzzle { @puzzles[@position] }

pub fn Round.is_over(self) -> Bool { @puzzles.all(asked => asked.reply is not none) }

pub fn Round.score(self) -> Int {
  claim result == @puzzles.count(asked => asked.reply?.given == hidden(asked).answer())

  @puzzles.count(asked => asked.reply is some(reply) and reply.is_right())
}

pub fn Round.right_with_help(self) -> Int {
  claim result <= @score()

  @puzzles.count(asked => asked.reply is some(reply) and reply.is_right() and reply.had_help)
}

pub type Course { rounds: Map<RoundNumber, Round>, pub readonly number: RoundNumber }
  claim @rounds.has(@number)
  // Nothing changes an answer or its mark of help, in any round.
  claim every method {
    every number, was in old @rounds {
      @rounds.get(number) is some(now) and keeps_replies(was, now)
    }
  }
  // The rounds that she isn't in stay just as she left them.
  claim every method {
    every number, was in old @rounds {
      number == old @number or identical(@rounds.get(number), some(was))
    }
  }

spec fn keeps_replies(was: Round, now: Round) -> Bool {
  every at: Position {
    (before, after) = (was.puzzles[at], now.puzzles[at])
    identical(hidden(after), hidden(before))
      and (before.reply is none or after.reply == before.reply)
      and (after.shows_gaps or not before.shows_gaps)
  }
}

// This is dealt as the page is built, so that it doesn't slow the page's loading.
const first_round = deal.round(1)

pub fn Course.new() -> Course {
  claim result.number == 1

  var rounds = Map<RoundNumber, Round>()
  rounds[1] = Round { puzzles: first_round }
  Course { rounds, number: 1 }
}

pub fn Course.round(self) -> Round { @rounds[@number] }

pub fn Course.next_number(self) -> RoundNumber {
  claim result == if @number == 9999 { 1 } else { @number + 1 }

  @number % last_round + 1
}

pub fn Course.open(edit self, number: RoundNumber) {
  claim @number == number
  claim every other, was in old @rounds { identical(@rounds.get(other), some(was)) }

  if not @rounds.has(number) { @rounds[number] = Round { puzzles: deal.round(number) } }
  @number = number
}

pub fn Course.show_gaps(edit self) {
  edit current = @rounds[@number]
  current.puzzles[current.position].show_gaps()
}

pub fn Course.answer(edit self, given: Answer) {
  claim if old @round().puzzle().reply is none { @round().puzzle().reply?.given == given }

  edit current = @rounds[@number]
  current.puzzles[current.position].answer(given)
}

pub fn Course.set_corrected(edit self, is_on: Bool) {
  edit current = @rounds[@number]
  current.puzzles[current.position].set_corrected(is_on)
}

// Once the round is over, every survey leads to the summary.
pub fn Course.go_on(edit self) {
  edit current = @rounds[@number]
  if current.is_over() {
    current.shows_summary = true
  } else if current.puzzle().reply is not none {
    current.position += 1
  }
}

pub fn Course.look_again(edit self, position: Position) {
  edit current = @rounds[@number]
  if not current.is_over() { return }
  current.position = position
  current.shows_summary = false
}

pub fn read_number(typed: Str) -> RoundNumber? {
  RoundNumber.of(try typed.trim().bytes.parse_digits(10))
}
