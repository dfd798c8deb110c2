// One beam picked out of the fan: where it really went, and where the ship thinks that it went.
import ./drawing
import ./fan { Track }
import ./ray { Point }
import ./slider { Slider }
import ./sonar { Beam, Reading, beam_count, middle_beam }
import ./swath { Outcome }
import ./wording { meters }

pub view Highlight(real: Track, assumed: Track, outcome: Outcome) {
  <g class="followed">
    <path class="real" d={drawing.line(real.line())}/>
    if outcome is :sounding(point) {
      <path class="assumed" d={drawing.line(assumed.line())}/>
      <path class="ring" d={drawing.dot(point)}/>
    }
  </g>
}

pub view Follower(beam: Beam, reading: Reading, struck: Point, outcome: Outcome, on.choose: Beam) {
  live number = beam + 1

  <section class="follower">
    <label>
      "Follow one beam"
      <Slider min="1" max={beam_count} number={@number} on.slide={on.choose(value - 1)}/>
    </label>
    <p>
      <b>"Beam {@number}"</b>
      " leaves {direction(beam)}. "
      if reading.echo.round_trip_ms() is some(time) {
        "Its echo returns after {time.to_fixed(1)} ms, from "
        <b class="real">"{position(struck)}"</b>
        ". "
      }
      match outcome {
        :sounding(point) => {
          "The assumed profile puts it "
          <b class="assumed">"{position(point)}"</b>
          "."
        }
        :lost(loss) => "It's lost: {loss.explanation}."
      }
    </p>
  </section>
}

fn direction(beam: Beam) -> Text {
  if beam == middle_beam { return "straight down" }
  side = if beam < middle_beam { "left" } else { "right" }
  "{sonar.angle(beam).to_degrees().abs().to_fixed(1)}° to the {side}"
}

fn position(point: Point) -> Text { "{meters(point.depth)} down and {meters(point.x)} out" }
