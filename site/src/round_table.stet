// All the rounds of a count, side by side.
import fields
import extra/data_table
import ../../share/council { Council, Count }
import ./explain
import ./round_chart { finishing_order }

// There's a figure for each round that the candidate was in.
data Line { id: Text, label: Text, figures: List<Int> }

Line is fields.Fields

pub view RoundTable(council: Council, count: Count) {
  live columns = [data_table.column("label", "Candidate", sortable: false, width: 180)]
    + List.filled_by(count.rounds.size, index => {
      data_table.column("{index}", "Round {index + 1}", width: 80, numeric: true, has_data: false)
    })

  live table = data_table.table(lines(council, count), line => line.id, @columns, is_paged: false)

  <data_table.Table
    table={@table}
    label="Votes in each round"
    cards={false}
    class="pin-first rounds"
  >
    view cell(line, field) {
      if field.to_int() is some(index) {
        if line.figures.get(index) is some(figure) {
          "{figure}"
        } else {
          <span class="muted">"–"</span>
        }
      } else {
        <span class.total={line.id == "total"}>{line.label}</span>
      }
    }
  </data_table.Table>
}

fn lines(council: Council, count: Count) -> List<Line> {
  candidates = finishing_order(count).map(number => Line {
    id: "{number}",
    label: explain.name_of(council, number),
    figures: count.rounds.filter_map(round => round.votes.get(number)),
  })

  exhausted = count.rounds.map(round => round.exhausted)
  totals = count.rounds.map(round => round.counted() + round.exhausted)
  candidates + [
    Line { id: "exhausted", label: "No choices left", figures: exhausted },
    Line { id: "total", label: "Total", figures: totals },
  ]
}
