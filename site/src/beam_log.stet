// A table with one row for each beam, which has its sounding or says why it was lost.
import fields
import extra/data_table
import ./sonar { Beam, Reading, beam_count }
import ./swath { Outcome, Swath }
import ./wording { signed }

data Entry { beam: Int, angle: F64, echo: F64?, across: F64?, depth: F64?, outcome: Text }
Entry is fields.Fields

fn entry(beam: Beam, reading: Reading, outcome: Outcome) -> Entry {
  (point, words) = match outcome {
    :sounding(point) => (some(point), "Sounding")
    :lost(loss) => (none, "Lost: {loss.explanation}")
  }

  Entry {
    beam: beam + 1,
    angle: sonar.angle(beam).to_degrees(),
    echo: reading.echo.round_trip_ms(),
    across: point?.x,
    depth: point?.depth,
    outcome: words,
  }
}

fn figure(number: F64?) -> Text { number.map(known => signed(known, 1)) else "–" }

pub view BeamLog(readings: List<Reading>, swath: Swath) {
  var is_open = false

  <div class="beam-log">
    <button class="small" aria-expanded={@is_open} on.click={@is_open = not @is_open}>
      "{if @is_open { "Hide" } else { "Show" }} the log of all {beam_count} beams"
    </button>
    if @is_open { <Entries readings={readings} swath={swath}/> }
  </div>
}

view Entries(readings: List<Reading>, swath: Swath) {
  live entries =
    List.filled_by(beam_count, beam => entry(beam, readings[beam], swath.outcomes[beam]))
  live columns = [
    data_table.column("beam", "Beam", width: 80, numeric: true),
    data_table.column("angle", "Angle, °", width: 112, numeric: true),
    data_table.column("echo", "Echo, ms", width: 112, numeric: true),
    data_table.column("across", "Across, m", width: 112, numeric: true),
    data_table.column("depth", "Depth, m", width: 112, numeric: true),
    data_table.column("outcome", "Outcome", cell_class: "outcome"),
  ]
  live table = data_table.table(@entries, row => "{row.beam}", @columns, is_paged: false)

  <data_table.Table table={@table} label="Beams" style.max-height="24rem">
    view cell(row, field) {
      match field {
        "beam" => "{row.beam}"
        "angle" => "{figure(row.angle)}"
        "echo" => "{figure(row.echo)}"
        "across" => "{figure(row.across)}"
        "depth" => "{figure(row.depth)}"
        else => <span class.some-lost={row.depth is none}>{row.outcome}</span>
      }
    }
  </data_table.Table>
}
