// The cross-section of the sea, and the things that can be drawn in it.
import ./drawing { Depths, deepest, percent_across, whole_sea }
import ./fan { Track }
import ./profile { Profile }
import ./ray { Point }
import ./seabed { Seabed }
import ./swath { Swath }
import ./wording { signed }

const layer_thickness = 4
const wavefront_count = 20
const wavefront_gap = 10_000

// `children` are SVG shapes, in meters. `labels` are HTML, so that they aren't stretched.
pub view Scene(
  label: Str,
  half_width: Int,
  children: view(),
  labels: view(),
  depths: Depths = whole_sea,
  ...div,
) {
  <div class="scene">
    <div class="sky"></div>
    <div class="plot" role="presentation" ...>
      <svg
        viewBox="{-half_width} {depths.top} {2 * half_width} {depths.bottom - depths.top}"
        preserveAspectRatio="none"
        role="img"
        aria-label={label}
      >
        children()
      </svg>
      for depth in depths.marks() {
        <span class="depth-mark" style.top="{depths.percent_down(F64(depth))}%">"{depth} m"</span>
      }
      labels()
    </div>
    <div class="axis" aria-hidden="true">
      for x in -600..=600 by 200 {
        if x.abs() < half_width - 50 {
          <span style.left="{percent_across(F64(x), half_width)}%">"{signed(F64(x), 0)} m"</span>
        }
      }
    </div>
  </div>
}

// The fan spreads out to either side of the ship, so the ship is seen from ahead.
pub view Ship(x: Int, half_width: Int, ...svg) {
  <svg
    class="ship"
    viewBox="0 0 40 44"
    style.left="{percent_across(F64(x), half_width)}%"
    aria-hidden="true"
    ...
  >
    <path class="rigging" d="M20 14V1M14 5h12M17 9h6"/>
    <path class="cabin" d="M9 29v-9h2v-7h18v7h2v9z"/>
    <path class="windows" d="M13 17h14"/>
    <path class="hull" d="M3 27l17-3 17 3q-1 12-10 17H13Q4 39 3 27z"/>
    <path class="stem" d="M20 24l17 3q-1 12-10 17h-7z"/>
  </svg>
}

pub view Water(profile: Profile, half_width: Int) {
  <g class="water">
    for top in 0..deepest by layer_thickness {
      color = drawing.water_color(profile.speed_at(F64(top + layer_thickness / 2)))
      <rect
        x={-half_width}
        y={top}
        width={2 * half_width}
        height={layer_thickness}
        fill="rgb({color.red} {color.green} {color.blue})"
      />
    }
  </g>
}

pub view Ground(seabed: Seabed, half_width: Int) {
  live surface = drawing.line(outline(seabed, half_width))

  <linearGradient id="sediment" x2="0" y2="1">
    <stop offset="0" stop-color="#463c31"/>
    <stop offset="1" stop-color="#17181c"/>
  </linearGradient>
  <path class="ground" d="{@surface}V{deepest}H{-half_width}Z"/>
  <path class="seabed" d={@surface}/>
}

fn outline(seabed: Seabed, half_width: Int) -> List<Point> {
  var points = List<Point>()
  for x in -half_width..=half_width by 5 {
    points.push(Point { x: F64(x), depth: seabed.depth_at(F64(x)) })
  }

  points
}

// The wavefronts light up one after another, so a ping seems to run down the beams.
pub view Fan(tracks: List<Track>, ...g) {
  <g class="fan" ...>
    for track in tracks {
      <path class="beam" class.lost={not track.is_heard} d={drawing.line(track.line())}/>
    }
    for number in 1..=wavefront_count {
      <path
        class="wavefront"
        style.animation-delay="{number * 70}ms"
        d={drawing.lines(fan.wavefront(tracks, number * wavefront_gap))}
      />
    }
  </g>
}

// A sounding's box doesn't include its dot's radius, which is at most this many pixels. That's half
// of the widest stroke that stage.css gives `.sounding`. Lessons 3 and 4 have sizes of their own.
pub const dot_radius = 3.5

pub view Soundings(swath: Swath, ...g) {
  <g class="soundings" ...>
    for found in swath.soundings() { <path class="sounding" d={drawing.dot(found.point)}/> }
  </g>
}

pub view Legend(children: view()) {
  <div class="legend">children()</div>
}

// This explains a fan's pink dashes, if it has any.
pub view LostKey(tracks: List<Track>) {
  if tracks.any(track => not track.is_heard) { <span class="key lost-key">"Lost beam"</span> }
}
