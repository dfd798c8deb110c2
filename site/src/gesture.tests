// One finger has moved slider "a" away from 10, and another has moved "b" away from 20.
fn two_fingers() -> Tracker {
  var tracker = Tracker()
  for (finger, slider) in [(1, "a"), (2, "b")] {
    tracker.hear(:finger_down(finger))
    tracker.finger_on(slider)
    for from in [10 * finger, 99] { expect tracker.accept_move(slider, from) }
  }

  tracker
}

test "a touch is one gesture, which ends with its last finger" {
  var tracker = two_fingers()
  tracker.release()
  tracker.hear(:finger_up(1))
  expect tracker.number == 0
  tracker.hear(:finger_up(2))
  tracker.hear(:cancel)
  expect tracker.number == 1 and tracker.way_back("a") is none
}

test "a canceled touch's gesture ends once every slider has gone back" {
  var tracker = two_fingers()
  expect tracker.way_back("a") is none
  tracker.hear(:cancel)
  expect tracker.way_back("a") == 10 and tracker.way_back("b") == 20
  tracker.went_back("a")
  expect tracker.number == 0 and tracker.way_back("a") is none
  tracker.went_back("b")
  expect tracker.number == 1
}

test "after a cancel, fingers are ignored until a new touch, but keys and the mouse aren't" {
  var tracker = two_fingers()
  tracker.hear(:cancel)
  for slider in ["a", "b"] { tracker.went_back(slider) }
  tracker.finger_off("b")
  tracker.hear(:finger_down(3))
  expect not tracker.accept_move("a", 10)
  expect tracker.accept_move("b", 20)

  tracker.hear(:new_touch)
  expect tracker.accept_move("a", 10)
  tracker.hear(:cancel)
  expect tracker.way_back("a") == 10 and tracker.way_back("b") is none
}

test "a button keeps the moves before it, and a cancel takes back only those after" {
  var tracker = two_fingers()
  tracker.keep_moves()
  expect tracker.accept_move("a", 50)
  tracker.hear(:cancel)
  expect tracker.way_back("a") == 50 and tracker.way_back("b") is none
}
