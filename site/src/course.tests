test "only a whole number from 1 to 9999 names a round" {
  expect ["1", " 42 ", "0042", "9999"].filter_map(read_number) == [1, 42, 42, 9999]
  for typed in ["0", "10000", "2.5", "abc", "", " ", "-1", "1e3", "4 2", "99999999999999999999"] {
    expect read_number(typed) is none
  }
}

test "the round after 9999 is round 1" {
  var taken = Course()
  expect taken.next_number() == 2
  taken.open(9999)
  expect taken.next_number() == 1
}

test "she can't go on, or look at another survey, before she has answered" {
  var taken = Course()
  taken.go_on()
  taken.look_again(5)
  expect taken == Course()
}

test "the summary follows the eighth answer, and a wrong answer's help isn't counted" {
  var taken = Course()
  for position in 0..8 {
    expect taken.round().position == position and not taken.round().shows_summary
    if position < 4 { taken.show_gaps() }
    taken.answer(:tide)
    taken.go_on()
  }

  // The fourth and sixth surveys have a wrong tide.
  over = taken.round()
  expect over.shows_summary and over.score() == 2 and over.right_with_help() == 1
  taken.look_again(1)
  expect taken.round().position == 1 and not taken.round().shows_summary
  taken.answer(:nothing)
  taken.go_on()
  expect taken.round().shows_summary and taken.round().puzzles == over.puzzles
}

test "a round is as she left it, after she opens another or the same one again" {
  var taken = Course()
  taken.answer(:tilt)
  taken.set_corrected(true)
  taken.go_on()
  taken.show_gaps()
  left = taken.round()
  taken.open(each(1, 4217))
  taken.show_gaps()
  taken.open(1)
  expect taken.round() == left
}
