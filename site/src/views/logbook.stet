// Every round's numbers, including the amplitudes that the pale dots leave out.
import fields
import icons { Icon }
import locale
import extra/data_table { Column, Query, column }
import ../rules/job { Job }
import ../rules/limits { Limits }
import ../rules/positions { Position }
import ../rules/round { Round }
import ../rules/verdict { judge }
import ./advice { VerdictBadge }
import ./figures { Figures, ReplacedFigures, ShortFigures }

data Entry { number: Int }
pub Entry is fields.Fields

fn columns_for(rounds: [Round]) -> List<Column> {
  var columns: List<Column> = [column("number", "Round")]
  for position in Position.all {
    if rounds.any(round => round.positions(:full_wind).has(position)) {
      columns.push(column(position.name, position.label, numeric: true, has_data: false))
    }
  }

  columns.push(column("time", "Last reading", cell_class: "wrap", has_data: false))
  columns.push(column("verdict", "Verdict", cell_class: "card-top", has_data: false))
  columns
}

pub view Logbook(job: Job) {
  // All the rounds are on one page, since only the page that's showing gets printed.
  var query = Query { page_size: u32.max_value() }

  live rounds = job.rounds()
  live entries = List.filled_by(@rounds.size, index => Entry { number: index + 1 })
  live columns = columns_for(@rounds)
  live table = data_table.table(
    @entries,
    entry => "{entry.number}",
    @columns,
    query: @query,
    default_sort: "-number",
    on.query: @query = value,
  )

  <section class="panel stack logbook">
    <div class="row">
      <h2>"Logbook"</h2>
      <button class="end screen-only" on.click={Window.print()}>
        <Icon name={icons.printer}/>"Print"
      </button>
    </div>
    <data_table.Table table={@table} label="Logbook">
      view cell(entry, field) {
        round = @rounds.get(entry.number - 1) else return
        match field {
          "number" => "Round {entry.number}"
          "time" => if round.last_reading_at(:full_wind) is some(moment) {
            "{locale.date_time(moment)}"
          }
          "verdict" => <VerdictCell round={round} current={job.round.limits}/>
          else => if Position.from_name(field) is some(position) {
            <ReadingCell round={round} position={position}/>
          }
        }
      }
    </data_table.Table>
  </section>
}

// The sheet's heading gives the current settling time, which an earlier round may not have had.
view VerdictCell(round: Round, current: Limits) {
  <VerdictBadge verdict={judge(round)}/>
  if round.limits.settling_seconds != current.settling_seconds {
    <div class="muted"><small>"{round.limits.settling_seconds} s to settle"</small></div>
  }
}

view ReadingCell(round: Round, position: Position) {
  for index, reading in round.replaced_in(:full_wind, position) key index {
    <ReplacedFigures reading={reading}/>
  }
  if round.readings.get(position) is some(reading) {
    if round.is_short(reading) {
      <ShortFigures reading={reading}/>
    } else {
      <Figures round={round} reading={reading}/>
    }
  } else {
    "–"
  }
}
