// A finished round of lesson 4, with each of the trainee's answers beside the right one.
import fields
import extra/data_table
import ./course { Position }
import ./puzzle { Reply }

data Entry { position: Int, given: Text, right: Text, mark: Text, is_right: Bool }
Entry is fields.Fields

fn entry(position: Int, reply: Reply) -> Entry {
  Entry {
    position,
    given: reply.given.label,
    right: reply.right.label,
    mark: reply.mark(),
    is_right: reply.is_right(),
  }
}

pub view Replies(replies: List<Reply>, on.look: Position) {
  live entries = List.filled_by(replies.size, position => entry(position, replies[position]))
  live columns = [
    data_table.column("position", "Look again", sortable: false, width: 96),
    data_table.column("given", "Your answer", sortable: false),
    data_table.column("right", "Right answer", sortable: false),
    data_table.column("mark", "Mark", sortable: false),
  ]
  live table = data_table.table(@entries, row => "{row.position}", @columns)

  <div class="summary">
    <data_table.Table table={@table} label="Your answers">
      view cell(row, field) {
        match field {
          "position" => <button class="small" on.click={on.look(row.position)}>
            "Survey {row.position + 1}"
          </button>
          "given" => "{row.given}"
          "right" => "{row.right}"
          else => <span class={if row.is_right { "success" } else { "danger" }}>
            {row.mark}
          </span>
        }
      }
    </data_table.Table>
  </div>
}
