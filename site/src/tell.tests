import ./fault { Fault, Truth }
import ./ray { Point }
import ./seabed { Mound, Seabed }
import ./sonar { Sea }
import ./profile

const even_sea = Sea { water: profile.uniform(1500) }

fn over_flat(wrong: Fault?) -> Survey { Truth { sea: even_sea, fault: wrong }.survey() }

test "each fault shows its own tell, whichever way it goes" {
  (wrong, answer): (Fault?, Answer) = each(
    (none, :nothing),
    (some(:profile(8)), :too_fast),
    (some(:profile(-8)), :too_slow),
    (some(:tide(2.5)), :tide),
    (some(:tide(-2.5)), :tide),
    (some(:tilt(0.8)), :tilt),
    (some(:tilt(-0.8)), :tilt),
  )
  expect shown_by(over_flat(wrong)) == answer
  expect Truth { sea: even_sea, fault: wrong }.answer() == answer
}

test "a step between half a meter and a meter is no answer's tell" {
  expect shown_by(over_flat(some(:tide(0.49)))) == Answer.nothing
  expect shown_by(over_flat(some(:tide(0.51)))) is none
  expect shown_by(over_flat(some(:tide(0.99)))) is none
  expect shown_by(over_flat(some(:tide(1.01)))) == Answer.tide
}

test "a tell has to show in both overlaps" {
  var passes = over_flat(none)
  passes.right = passes.right.moved(point => Point { x: point.x, depth: point.depth + 3.0 })
  expect shown_by(passes) is none
}

test "water that's too shallow for 200 m of overlap gives no tell" {
  // At 70 m deep, each pass reaches 210 m from its ship, so neighbors share 180 m.
  bank = Seabed { mounds: [Mound { x: 0.0, height: 30.0, width: 100_000.0 }] }
  wrong: Fault? = each(none, some(:tide(3.0)))
  expect shown_by(Truth { sea: Sea { ..even_sea, seabed: bank }, fault: wrong }.survey()) is none
}
