// Every round's numbers, including the amplitudes that the pale dots leave out.
import fields
import icons { Icon }
import locale
import extra/data_table { Column, Query, column }
import ../rules/job { Job }
import ../rules/kinds { Kind }
import ../rules/limits { Limits }
import ../rules/positions { Position }
import ../rules/round { Round }
import ../rules/verdict { judge }
import ../rules/wording { describe_next_day, describe_settling, short_mark }
import ./advice { VerdictBadge }
import ./figures { Drift, Figures, ReplacedFigures, UncountedFigures }

data Entry { number: Int, kind: Kind }
pub Entry is fields.Fields

fn entries_for(rounds: [Round]) -> List<Entry> {
  var entries = List<Entry>()
  for index, round in rounds {
    number = index + 1
    entries.push(Entry { number, kind: :full_wind })
    if not round.next_day_readings.is_empty() { entries.push(Entry { number, kind: :next_day }) }
  }

  entries
}

fn columns_for(rounds: [Round]) -> List<Column> {
  var columns: List<Column> = [column("number", "Round")]
  for position in Position.all {
    if rounds.any(round => round.positions(:full_wind).has(position)) {
      columns.push(column(position.name, position.label, numeric: true, has_data: false))
    }
  }

  columns.push(column("time", "Last reading", cell_class: "wrap", has_data: false))
  columns.push(column("verdict", "Verdict", cell_class: "card-top", has_data: false))
  columns
}

pub view Logbook(job: Job) {
  // All the rounds are on one page, since only the page that's showing gets printed.
  var query = Query { page_size: u32.max_value() }

  live rounds = job.rounds()
  live entries = entries_for(@rounds)
  live columns = columns_for(@rounds)
  live table = data_table.table(
    @entries,
    entry => "{entry.number} {entry.kind.name}",
    @columns,
    query: @query,
    default_sort: "-number",
    on.query: @query = value,
  )

  <section class="panel stack logbook">
    <div class="row">
      <h2>"Logbook"</h2>
      <button class="end screen-only" on.click={Window.print()}>
        <Icon name={icons.printer}/>"Print"
      </button>
    </div>
    <data_table.Table table={@table} label="Logbook">
      view cell(entry, field) {
        round = @rounds.get(entry.number - 1) else return
        match field {
          "number" if entry.kind is :next_day => <div>"Round {entry.number}, "<br/>"next day"</div>
          "number" => "Round {entry.number}"
          "time" => if round.last_reading_at(entry.kind) is some(moment) {
            "{locale.date_time(moment)}"
          }
          "verdict" => if entry.kind is :full_wind {
            <VerdictCell round={round} current={job.round.limits}/>
          }
          else => if Position.from_name(field) is some(position) {
            <ReadingCell round={round} kind={entry.kind} position={position}/>
          }
        }
      }
    </data_table.Table>
  </section>
}

// The sheet's heading gives the current settling time and check, which an earlier round may not
// have had.
view VerdictCell(round: Round, current: Limits) {
  <VerdictBadge verdict={judge(round)}/>
  if round.limits.settling_seconds != current.settling_seconds {
    <div class="muted"><small>{describe_settling(round.limits)}</small></div>
  }
  if describe_next_day(round.limits) != describe_next_day(current) {
    for limit in describe_next_day(round.limits) { <div class="muted"><small>{limit}</small></div> }
    if not round.limits.checks_next_day {
      <div class="muted"><small>"no next-day check"</small></div>
    }
  }
}

view ReadingCell(round: Round, kind: Kind, position: Position) {
  for index, reading in round.replaced_in(kind, position) key index {
    <ReplacedFigures reading={reading}/>
  }
  if round.newest(kind).get(position) is some(reading) {
    if not round.judges(kind) {
      <UncountedFigures reading={reading} why="not judged"/>
    } else if round.is_short(reading) {
      <UncountedFigures reading={reading} why={short_mark}/>
    } else {
      <Figures round={round} kind={kind} reading={reading}/>
      if kind is :next_day { <Drift round={round} position={position}/> }
    }
  } else {
    "–"
  }
}
