// The logbook's last week, and the streaks.
import fields
import extra/data_table { Column }
import ./daily { Day }
import ./saving
import ./session
import ./sharing { CopyButton }
import ./today
import ./words

const days_shown = 7

data Entry { day: Day, standing: Text }
Entry is fields.Fields

const columns: List<Column> = [
  data_table.column("day", "Date", sortable: false),
  data_table.column("standing", "Result", sortable: false),
]

fn entry_for(day: Day) -> Entry {
  Entry { day, standing: words.standing(saving.journal.standing(day)) }
}

pub view LastWeek(latest: Day, on.pick: Day) {
  live entries = List.filled_by(min(days_shown, latest + 1), back => entry_for(latest - back))
  live table = data_table.table(@entries, entry => "{entry.day}", columns, is_paged: false)

  <data_table.Table table={@table} label="Logbook" cards={false} class="logbook">
    view cell(entry, field) {
      if field == "day" {
        <button class="link" on.click={on.pick(entry.day)}>"{daily.date_of(entry.day)}"</button>
      } else {
        <div class="result">
          <Standing day={entry.day}/>
          <Sharing day={entry.day}/>
        </div>
      }
    }
  </data_table.Table>
}

view Standing(day: Day) {
  standing = saving.journal.standing(day)

  <span
    class="standing"
    class.won={standing is :over(:won(_, _))}
    class.muted={standing is not :over(_)}
  >
    {words.standing(standing)}
  </span>
}

view Sharing(day: Day) {
  if saving.journal.standing(day) is :over(score) { <CopyButton day={day} score={score}/> }
}

pub view Streaks() {
  logbook = saving.journal.logbook
  streak = if today.day is some(day) { logbook.streak(day) } else { 0 }

  <p class="streaks">"Streak {streak} · best {logbook.best_streak()}"</p>
}

// What a shift's verdict adds.
pub view ShiftResult(day: Day) {
  <div class="shift-result">
    <div>
      <p>"{daily.date_of(day)}: "<Standing day={day}/></p>
      <Streaks/>
    </div>
    <Sharing day={day}/>
  </div>
}
