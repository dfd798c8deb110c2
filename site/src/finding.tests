import ./fault { Fault }
import ./profile
import ./seabed { Mound, Seabed }
import ./sonar { Sea }

fn words(wrong: Fault?, mounds: List<Mound> = []) -> Text {
  describe(Truth {
    sea: Sea { water: profile.uniform(1500), seabed: Seabed { mounds } },
    fault: wrong,
  })
}

// spot.tests reads the other sentences from the page.
expect words(some(:tide(-1.2))) == "The middle pass's soundings were all 1.2 m too shallow."
expect words(some(:tilt(-0.3))) == "It leaned by 0.3°, so that the outer passes' left edges rose."
expect words(none) == "The seabed really is flat."

expect words(none, mounds: [Mound { x: 0.0, height: 7.0, width: 150.0 }])
  == "The ridge is real, and is 7.0 m high."
