// What was really wrong with a survey, in words.
import ./fault { Truth }
import ./wording { meters }

pub fn describe(truth: Truth) -> Text {
  match truth.fault {
    some(:profile(excess)) => {
      way = if excess > 0 { "fast" } else { "slow" }
      "The assumed profile was {excess.abs()} m/s too {way}."
    }
    some(:tide(step)) => {
      way = if step > 0.0 { "deep" } else { "shallow" }
      "The middle pass's soundings were all {meters(step)} too {way}."
    }
    some(:tilt(degrees)) => {
      side = if degrees > 0.0 { "right" } else { "left" }
      "It leaned by {degrees.abs().to_fixed(1)}°, so that the outer passes' {side} edges rose."
    }
    none => match truth.sea.seabed.mounds.first() {
      some(mound) if mound.height > 0.0 => "The ridge is real, and is {meters(mound.height)} high."
      some(mound) => "The valley is real, and is {meters(mound.height)} deep."
      none => "The seabed really is flat."
    }
  }
}
