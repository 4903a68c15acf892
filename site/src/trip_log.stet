// The player's trips as a table, with the time that each one lost.
import fields
import extra/data_table { Column }
import ./hindsight { Lesson }
import ./words

data Entry { number: Int, tested: Text, minutes: Text, best: Int, lost: Text }
Entry is fields.Fields

const columns: List<Column> = [
  data_table.column("number", "Trip", sortable: false),
  data_table.column("tested", "Floor", sortable: false, numeric: true),
  data_table.column("minutes", "Took", sortable: false, numeric: true),
  data_table.column("best", "Best", sortable: false, numeric: true),
  data_table.column("lost", "Lost", sortable: false, numeric: true),
]

fn entry_for(lesson: Lesson) -> Entry {
  Entry {
    number: lesson.number,
    tested: "{lesson.trip.floor} {words.mark(lesson.trip.outcome)}",
    minutes: "{lesson.trip.minutes} min",
    best: lesson.best_floor,
    lost: match lesson.minutes_lost {
      none => "the night"
      some(0) => "–"
      some(minutes) => "{minutes} min"
    },
  }
}

pub view TripLog(lessons: [Lesson], edit shown: Int) {
  live table =
    data_table.table(lessons.map(entry_for), entry => "{entry.number}", columns, is_paged: false)

  <data_table.Table table={@table} label="Your trips" cards={false} class="trip-log">
    view cell(entry, field) {
      if field == "number" {
        <button
          class="link row-link"
          aria-current={if entry.number == @shown { "true" }}
          on.click={@shown = entry.number}
        >
          "Trip {entry.number}"
        </button>
      } else {
        <span data-field={field}>{@table.cell_text(entry, field)}</span>
      }
    }
  </data_table.Table>
}
