test "the first round's answers follow the rule that's given for them" {
  for question in first_round {
    expect is_fair(question) or (question.answer() == :flat and question.excess_speed().abs() < 1.0)
  }
}

test "made-up rounds are full, varied, and follow the rule" {
  var smiles = 0
  for seed in 0..10 {
    round = made_up_round(seed)
    expect round.size == 6 and round != made_up_round(seed + 1)
    for question in round {
      expect (question.answer() == :smile) == (question.excess_speed() > 0.0)
      if question.answer() == :smile { smiles += 1 }
    }
  }

  expect 20 <= smiles <= 40
}
