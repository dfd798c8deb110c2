// What the overlap says, in words. These views are given nothing of the sea.
import ./hint { Way }
import ./overlap { Overlap, least_width, tolerance }
import ./wording { at_most, meters }

pub view Verdict(overlap: Overlap) {
  live verdict = overlap.verdict()
  live width = overlap.width()
  live widest = at_most(overlap.widest_gap()?.size() else 0.0)

  <div class="verdict verdict-{@verdict.name}" role="status">
    match @verdict {
      :apart => {
        <h3>"The passes don't overlap"</h3>
        <p>"There's nothing to compare yet. Bring them closer together with the slider."</p>
      }
      :too_narrow => {
        <h3>"Too little overlap to judge"</h3>
        <p>
          "They share {@width} m of seabed, and need {least_width} m. Bring them closer together."
        </p>
      }
      :disagree => {
        <h3>"They disagree by up to {@widest}"</h3>
        <p>
          "They share {@width} m of seabed. Drag the assumed profile until every gap is within "
          "{meters(tolerance)}."
        </p>
      }
      :agree => {
        <h3>"The passes agree"</h3>
        <p>"They share {@width} m of seabed, and are never more than {@widest} apart."</p>
        <p>"Agreement vouches only for the overlap."</p>
      }
    }
  </div>
}

pub view Hint(overlap: Overlap, way: Way?) {
  <details class="hint">
    <summary>"Give me a hint"</summary>
    <p>{hint_words(way, overlap.edges_ride_high())}</p>
  </details>
}

table hint_words(way: Way?, edges_ride_high: Bool) -> Str {
  some(:slower) | true  => "Each pass's edge rides above the other pass. They're smiling, so try a slower profile."
  some(:faster) | false => "Each pass's edge droops below the other pass. They're frowning, so try a faster profile."
  some(:slower) | false => "To narrow the widest gap, try a slower profile."
  some(:faster) | true  => "To narrow the widest gap, try a faster profile."
  none          | _     => "Shifting further won't help. Drag the handles to change the profile's shape, or go back to the old profile."
}

test "the hint's words name its way, whichever way the edges lean" (way: Way, ride_high: Bool) {
  expect hint_words(way, ride_high).ends_with("try a {way.name} profile.")
}
