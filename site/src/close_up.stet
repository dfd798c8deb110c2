// The picture of three passes, zoomed in on their soundings. It has no beams and no colors in its
// water, since those would show a profile.
import icons { Icon }
import ./drawing { Depths, percent_across, reach }
import ./gaps { GapChart }
import ./overlap { Overlap }
import ./ray { Point }
import ./scene { Ground, Legend, Scene, Ship, Soundings }
import ./seabed { Seabed }
import ./survey { Line, Survey }

const half_width = Int(Line.right.ship_x) + reach

pub view CloseUp(passes: Survey, depths: Depths, real_seabed: Seabed?) {
  <Scene
    label="The soundings of three passes, side by side"
    half_width={half_width}
    depths={depths}
  >
    if real_seabed is some(bed) { <Ground seabed={bed} half_width={half_width}/> }
    <path class="rule" d={drawing.lines(depths.marks().map(level))}/>
    // The middle pass's dots are larger and go underneath, so passes that agree both show.
    for line in [Line.middle, Line.left, Line.right] {
      <Soundings class={line.pass_name.color_class} swath={passes.swath(line)}/>
    }
    view labels() {
      for line in Line.all {
        <Ship
          class={line.pass_name.color_class}
          class.reversed={line.is_reversed}
          x={line.ship_x}
          half_width={half_width}
        />
        <Heading line={line}/>
      }
      <span class="left-out">"The top {depths.top} m of water is left out"</span>
    }
  </Scene>
}

fn level(depth: Int) -> List<Point> {
  [-half_width, half_width].map(x => Point { x: F64(x), depth: F64(depth) })
}

view Heading(line: Line) {
  <span class="heading" style.left="{percent_across(F64(line.ship_x), half_width)}%">
    if line.is_reversed {
      <Icon name={icons.arrow_up}/>
      "Away"
    } else {
      <Icon name={icons.arrow_down}/>
      "Toward you"
    }
  </span>
}

pub view Keys(shows_seabed: Bool) {
  <Legend>
    for line in Line.all {
      <span class="key dots {line.pass_name.color_class}">{line.pass_name.label}</span>
    }
    if shows_seabed { <span class="key seabed-key">"Real seabed"</span> }
  </Legend>
}

pub view Overlaps(passes: Survey) {
  <div class="overlaps" id="overlaps" tabindex="-1">
    <Shared side="left" shared={passes.left_overlap()} left={:left} right={:middle}/>
    <Shared side="right" shared={passes.right_overlap()} left={:middle} right={:right}/>
  </div>
}

view Shared(side: Str, shared: Overlap, left: Line, right: Line) {
  live widest = shared.widest_gap() else panic("a fair survey's passes overlap")
  live center = (left.ship_x + right.ship_x) / 2

  <div class="overlap">
    <p>
      if shared.verdict() == :agree {
        <b class="success">"The {side} overlap agrees."</b>
      } else {
        <b class="danger">"The {side} overlap disagrees."</b>
      }
      // No widest gap here is near the tolerance, so it needn't be rounded up as lesson 3's is.
      " It's " <span class="number">"{shared.width()} m"</span>
      " wide. Widest gap: " <span class="number">"{@widest.size().to_fixed(2)} m"</span>
    </p>
    <GapChart
      overlap={shared}
      half_width={reach - @center.abs()}
      center={@center}
      left={left.pass_name}
      right={right.pass_name}
    />
  </div>
}
