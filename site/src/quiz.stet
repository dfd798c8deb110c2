// A round of predictions about which way the edges will curl.
import ./curl { Curl }
import ./profile { Profile }
import ./sonar { Sea }
import ./swath { Swath }

pub data Question { title: Text, story: Text, water: Profile, assumed: Profile }

// The answer comes from running the survey, so it can't differ from what's then drawn.
pub fn Question.answer(self) -> Curl {
  curl.of(Swath(sonar.ping(Sea { water: @water }, 0), @assumed))
}

// How much too fast the assumed profile is on average, in meters a second.
pub fn Question.excess_speed(self) -> F64 { @assumed.mean_speed() - @water.mean_speed() }

pub data Guess { predicted: Curl, answer: Curl }

pub fn Guess.is_right(self) -> Bool { @predicted == @answer }

pub type Quiz {
  pub readonly questions: List<Question>,
  pub readonly guesses: List<Guess> = [],
  pub readonly position: Int = 0,
}
  // No question is skipped, and none is answered twice.
  claim 0 <= @position < @questions.size
  claim @position <= @guesses.size <= @position + 1

pub fn Quiz.new(questions: List<Question>) -> Quiz {
  require not questions.is_empty()

  Quiz { questions }
}

pub fn Quiz.question(self) -> Question { @questions[@position] }

// This is none until the current question has been answered.
pub fn Quiz.guess(self) -> Guess? {
  claim if @guesses.size > @position { result == @guesses[@position] } else { result is none }

  @guesses.get(@position)
}

pub fn Quiz.is_over(self) -> Bool { @guesses.size == @questions.size }

pub fn Quiz.score(self) -> Int { @guesses.count(guess => guess.is_right()) }

pub fn Quiz.predict(edit self, predicted: Curl) {
  // A prediction can't be changed once the soundings have been seen.
  claim if old @guess() is none {
    @guesses == old @guesses + [Guess { predicted, answer: old @question().answer() }]
  } else {
    @guesses == old @guesses
  }

  claim @position == old @position and @questions == old @questions

  if @guess() is none {
    @guesses.push(Guess { predicted, answer: @question().answer() })
  }
}

pub fn Quiz.advance(edit self) {
  claim @guesses == old @guesses and @questions == old @questions
  claim @position == min(@guesses.size, @questions.size - 1)

  if @guess() is not none and not @is_over() { @position += 1 }
}
