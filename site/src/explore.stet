// The first lesson, in which both profiles can be dragged and nothing is hidden.
import browser
import ./beam_log { BeamLog }
import ./chart { Chart, Handles, Source }
import ./drawing { deepest, percent_across, percent_down, reach }
import ./fan
import ./follow { Follower, Highlight }
import ./ray { Point }
import ./result { Shape, Tally }
import ./scene { Fan, Ground, Legend, LostKey, Scene, Ship, Soundings, Water }
import ./sonar { Beam, Sea, beam_count }
import ./swath { Swath }
import ./title { Title }
import ./waters { Season }

var water = Season.spring.water
var assumed = waters.outdated
var dragged = Source.real
var followed: Beam = beam_count - 1

// A click's place is rounded to whole pixels, which is too rough for dots that are 3 pixels wide.
// So the dot is found as the pointer goes down, and followed if that becomes a click.
var pressed_dot: Beam? = none

live sea = Sea { water: @water }
live readings = sonar.ping(@sea, 0)
live swath = Swath(@readings, @assumed)
live real_tracks = fan.tracks(@readings, @water)
live assumed_tracks = fan.tracks(@readings, @assumed)

// The browser knows how large it drew the dots, but where they overlap it names the topmost.
fn dot_under(event: PointerEvent) -> Beam? {
  target = try browser.event_of(event.handle)?.target?.as<Element>()
  if not target.matches(".sounding") { return none }
  @swath.soundings().min_by(found => pixels_between(event, found.point))?.beam
}

// The picture is stretched, so what's nearest in meters may not be nearest on the screen.
fn pixels_between(event: PointerEvent, point: Point) -> F64 {
  across = event.width * percent_across(point.x, reach) / 100.0 - event.x
  down = event.height * percent_down(point.depth) / 100.0 - event.y
  across.hypot(down)
}

fn follow_click(event: PointerEvent) {
  clicked = Point {
    x: F64(reach) * (2.0 * event.x / event.width - 1.0),
    depth: F64(deepest) * event.y / event.height,
  }

  @followed =
    @pressed_dot else fan.nearest_beam(@real_tracks, clicked) else panic("a fan has beams")
}

pub view Explore(on.finish) {
  <div class="brief">
    <Title>"This seabed is perfectly flat"</Title>
    <p>
      "Sound is faster in warm water, so sonar beams bend. The ship turns their echo times into "
      "depths, called soundings, with an outdated profile. "
      <b>"Drag the round handles"</b>
      " and watch the yellow dots."
    </p>
  </div>
  <div class="stage">
    <Chart real={some(@water)} assumed={@assumed}>
      match @dragged {
        :real => <Handles
          profile={@water}
          source={:real}
          on.move={@water = value.applied_to(@water)}
        />
        :assumed => <Handles
          profile={@assumed}
          source={:assumed}
          on.move={@assumed = value.applied_to(@assumed)}
        />
      }
    </Chart>
    <Picture/>
  </div>
  <div class="controls">
    <Shape swath={@swath}/>
    <Choices/>
    <Tally name="{beam_count} beams" swath={@swath}/>
    <button class="primary" on.click={on.finish()}>"Next: predict the curl"</button>
  </div>
  <div class="below">
    <Follower
      beam={@followed}
      reading={@readings[@followed]}
      struck={@real_tracks[@followed].tip()}
      outcome={@swath.outcomes[@followed]}
      on.choose={@followed = value}
    />
    <BeamLog readings={@readings} swath={@swath}/>
  </div>
}

view Picture() {
  <Scene
    label="A ship's beams, and the soundings made from their echoes"
    half_width={reach}
    class="pickable"
    on.pointerdown={@pressed_dot = dot_under(event)}
    on.click={follow_click(event)}
  >
    <Water profile={@water} half_width={reach}/>
    <Fan tracks={@real_tracks}/>
    <Ground seabed={@sea.seabed} half_width={reach}/>
    <Highlight
      real={@real_tracks[@followed]}
      assumed={@assumed_tracks[@followed]}
      outcome={@swath.outcomes[@followed]}
    />
    <Soundings swath={@swath}/>
    view labels() {
      <Ship x={0} half_width={reach}/>
      <Legend>
        <span class="key seabed-key">"Real seabed"</span>
        <span class="key real">"Real beam"</span>
        <span class="key assumed">"Assumed beam"</span>
        <span class="key dots assumed">"Soundings"</span>
        <LostKey tracks={@real_tracks}/>
      </Legend>
    }
  </Scene>
}

view Choices() {
  <div class="choice" role="group" aria-labelledby="dragged-label">
    <span id="dragged-label">"Profile to drag"</span>
    <div class="segmented">
      for source in Source.all {
        <button aria-pressed={@dragged == source} on.click={@dragged = source}>
          {source.title}
        </button>
      }
    </div>
  </div>
  <div class="choice" role="group" aria-labelledby="season-label">
    <span id="season-label">"Try other real water"</span>
    <div class="seasons">
      for season in Season.all {
        <button
          class="small"
          aria-pressed={@water == season.water}
          on.click={@water = season.water}
        >
          {season.label}
        </button>
      }
    </div>
  </div>
  <div class="row">
    <button disabled={@assumed == @water} on.click={@assumed = @water}>"Measure the water"</button>
    <button
      class="ghost"
      disabled={@assumed == waters.outdated}
      on.click={@assumed = waters.outdated}
    >
      "Use the old profile"
    </button>
  </div>
}
