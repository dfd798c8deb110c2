// What came of a pass: the face that it makes, and what happened to its beams.
import ./curl
import ./swath { Loss, Swath }
import ./wording { beam_runs, meters }

// This is only for a pass over a flat seabed, from a ship in the middle of the picture.
pub view Shape(swath: Swath) {
  live rise = curl.edge_rise(swath)

  <div class="shape" role="status">
    <Face rise={@rise}/>
    <div>
      match curl.of_rise(@rise) {
        :smile => {
          <h3>"The seabed smiles"</h3>
          <p>"Its edges come out {meters(@rise)} shallower than its middle."</p>
        }
        :frown => {
          <h3>"The seabed frowns"</h3>
          <p>"Its edges come out {meters(@rise)} deeper than its middle."</p>
        }
        :flat => {
          <h3>"The seabed keeps a straight face"</h3>
          <p>"Its edges are within {meters(curl.flat_limit)} of its middle."</p>
        }
      }
    </div>
  </div>
}

// The mouth curls as the edges do, though less and less, so that it always fits.
pub view Face(rise: F64) {
  live lift = 6.0 * (rise / 10.0).tanh()

  <svg class="face" viewBox="-24 -24 48 48" aria-hidden="true">
    <circle r="22"/>
    <path class="eyes" d="M-8 -9v3M8 -9v3"/>
    <path class="mouth" d="M-13 {8.0 - @lift}Q0 {8.0 + 2.0 * @lift} 13 {8.0 - @lift}"/>
  </svg>
}

pub view Tally(name: Str, swath: Swath) {
  live lost_beams = swath.lost_beams()

  <div class="tally">
    <p>
      "{name}: {swath.soundings().size.with_noun("sounding", "soundings")}, "
      <span class.some-lost={not @lost_beams.is_empty()}>"{@lost_beams.size} lost"</span>
    </p>
    <ul>
      for loss in Loss.all {
        beams = @lost_beams.filter(lost => lost.loss == loss).map(lost => lost.beam)
        if not beams.is_empty() {
          <li>
            <b>"{if beams.size == 1 { "Beam" } else { "Beams" }} {beam_runs(beams)}"</b>
            ": {loss.explanation}"
          </li>
        }
      }
    </ul>
  </div>
}
