import ./questions { first_round }

expect first_round.map(question => question.answer())
  == [:smile, :frown, :smile, :frown, :flat, :smile]

test "a second prediction doesn't replace the first" {
  var quiz = Quiz(first_round)
  quiz.predict(:frown)
  quiz.predict(:smile)
  expect quiz.guess() == Guess { predicted: :frown, answer: :smile } and quiz.score() == 0
}

test "the quiz moves on only after an answer, and stops at the last" {
  var quiz = Quiz(first_round[..2])
  quiz.advance()
  expect quiz.position == 0
  quiz.predict(:smile)
  quiz.advance()
  quiz.advance()
  expect quiz.position == 1 and quiz.guess() is none and not quiz.is_over()
  quiz.predict(:frown)
  quiz.advance()
  expect quiz.position == 1 and quiz.is_over() and quiz.score() == 2
}
