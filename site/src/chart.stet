// The chart of sound speed against depth, whose knots can be dragged.
import ./drawing { deepest, percent_down }
import ./profile { Knot, Profile, Speed, fastest, knot_count, knot_depth, slowest }
import ./ray { Point }
import ./slider { Slider }

pub table Source | title: Str {
  real           | "Real"
  assumed        | "Assumed"
}

// The real profile is none while it's hidden. `children` are the chart's Handles, if it has any.
pub view Chart(real: Profile?, assumed: Profile, children: view()) {
  <div class="chart">
    <div class="chart-title">
      <strong>"Speed of sound, m/s"</strong>
      <span class="key real" class.unknown={real is none}>
        if real is none { "Real: hidden" } else { "Real" }
      </span>
      <span class="key assumed">"Assumed"</span>
    </div>
    <div class="plot">
      <svg
        viewBox="{slowest} 0 {fastest - slowest} {deepest}"
        preserveAspectRatio="none"
        role="img"
        aria-label={describe(real, assumed)}
      >
        for knot in 0..knot_count {
          <path class="rule" d="M{slowest} {knot_depth(knot)}H{fastest}"/>
        }
        for speed in slowest..=fastest by 25 { <path class="rule" d="M{speed} 0V{deepest}"/> }
        if real is some(water) {
          // The shading stops at the last knot, since what's under the seabed curls nothing.
          <path class="difference" d={drawing.line(knots(water) + knots(assumed).reversed())}/>
          <path class="profile real" d={drawing.line(corners(water))}/>
        }
        <path class="profile assumed" d={drawing.line(corners(assumed))}/>
      </svg>
      for knot in 0..knot_count {
        depth = knot_depth(knot)
        <span class="knot-depth" style.top="{percent_down(F64(depth))}%">"{depth} m"</span>
      }
      children()
      <div class="temperatures" aria-hidden="true"><span>"cold"</span><span>"warm"</span></div>
    </div>
    <div class="axis" aria-hidden="true">
      for speed in slowest..=fastest by 50 {
        <span style.left="{percent_along(speed)}%">"{speed}"</span>
      }
    </div>
  </div>
}

fn percent_along(speed: Int) -> Int { (speed - slowest) * 100 / (fastest - slowest) }

fn point_at(profile: Profile, depth: Int) -> Point {
  Point { x: profile.speed_at(F64(depth)), depth: F64(depth) }
}

fn knots(profile: Profile) -> List<Point> {
  List.filled_by(knot_count, knot => point_at(profile, knot_depth(knot)))
}

fn corners(profile: Profile) -> List<Point> { knots(profile) + [point_at(profile, deepest)] }

fn describe(real: Profile?, assumed: Profile) -> Text {
  known = real.map(water => list_speeds(water)) else "hidden"
  "Speeds every 20 m from the surface down. Real: {known}. Assumed: {list_speeds(assumed)}."
}

fn list_speeds(profile: Profile) -> Text { profile.speeds.map(speed => "{speed}").join(", ") }

// Several handles can move between one drawing and the next, so each tells of its own knot alone.
pub data Move { knot: Knot, speed: Speed }

pub fn Move.applied_to(self, take profile: Profile) -> Profile {
  profile.speeds[@knot] = @speed
  profile
}

// Each knot is a slider with no track, so the browser sees to the mouse, fingers and keys.
pub view Handles(profile: Profile, source: Source, on.move: Move) {
  for knot in 0..knot_count {
    speed: Int = profile.speeds[knot]
    <div class="handle {source.name}" style.top="{percent_down(F64(knot_depth(knot)))}%">
      <Slider
        aria-label="{source.title} speed at {knot_depth(knot)} m"
        min={slowest}
        max={fastest}
        number={speed}
        on.slide={on.move(Move { knot, speed: value })}
      />
      <span class.before={percent_along(speed) > 70} style.left="{percent_along(speed)}%">
        "{speed}"
      </span>
    </div>
  }
}
