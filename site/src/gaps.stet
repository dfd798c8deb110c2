// A close-up of an overlap. In lesson 3, it's under the sea and lined up with it.
import ./drawing
import ./overlap { Gap, Overlap, tolerance }
import ./pass_name { PassName }
import ./ray { Point }
import ./wording { meters }

pub view GapChart(
  overlap: Overlap,
  left: PassName,
  right: PassName,
  half_width: Int,
  center: Int = 0,
) {
  // The chart zooms in as the passes come together, so the band of agreement seems to grow.
  live limit = max(1.0, 1.15 * (overlap.widest_gap()?.size() else 0.0))

  <div class="gap-chart plot">
    <svg
      viewBox="{center - half_width} {-@limit} {2 * half_width} {2.0 * @limit}"
      preserveAspectRatio="none"
      role="img"
      aria-label="The gap between the passes, across their overlap"
    >
      <rect
        class="tolerance"
        x={center - half_width}
        y={-tolerance}
        width={2 * half_width}
        height={2.0 * tolerance}
      />
      for number, gap in overlap.gaps key number { <Bar class="gap" gap={gap}/> }
      // The widest gap is often between stations, and it may be the only one that's too wide.
      if overlap.widest_gap() is some(widest) { <g><Bar class="widest-gap" gap={widest}/></g> }
    </svg>
    <span class="gap-label top {left.color_class}">"{left.label} shallower"</span>
    <span class="gap-label bottom {right.color_class}">"{right.label} shallower"</span>
    <span class="gap-label band">"Green band: ±{meters(tolerance)}"</span>
  </div>
}

// A bar points up where the left pass is the shallower.
view Bar(gap: Gap, ...path) {
  <path
    class.too-wide={gap.size() > tolerance}
    d={drawing.line([
      Point { x: gap.x, depth: 0.0 },
      Point { x: gap.x, depth: gap.left - gap.right },
    ])}
    ...
  />
}
