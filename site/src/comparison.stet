// What happened beside the changed shop, both up to the clock.
import fields
import icons { Icon }
import extra/data_table
import ./calendar { Quarters, Time, time_text }
import ./choice
import ./craft { JobNumber }
import ./differences { Compared, Measure, Pair, Verdict }
import ./shop { Shop }
import ./wording

pub view Comparison(actual: Shop, changed: Shop) {
  <div class="comparison">
    <p class="muted">
      "What happened and the changed shop are both counted up to {time_text(changed.now)}. "
      "It’s one fortnight, so a small change can reshuffle the queue either way."
    </p>
    <Figures label="The shop, beside what happened" rows={differences.of_shop(actual, changed)}/>
    <Verdicts pairs={changed.jobs.map(each => differences.pair(actual, each))} now={changed.now}/>
  </div>
}

pub view Figures(label: Str, rows: List<Compared>) {
  // The lines keep the account's order, since its subtotals make sense in no other.
  live columns = [
    data_table.column("name", "Line", cell_class: "wrap", has_data: false),
    data_table.column("actual", "What happened", sortable: false),
    data_table.column("changed", "Changed shop", sortable: false),
    data_table.column("difference", "Difference", numeric: true, has_data: false),
  ]
  live table = data_table.table(rows, row => wording.measure(row.measure), @columns)

  <data_table.Table table={@table} label={label} cards={false} class="figures">
    view cell(row, field) {
      match field {
        "name" => <Name measure={row.measure}/>
        "actual" => "{wording.figure(row.measure, row.actual)}"
        "changed" => "{wording.figure(row.measure, row.changed)}"
        else => <span class.muted={row.difference() == 0}>{wording.difference(row)}</span>
      }
    }
  </data_table.Table>
}

view Name(measure: Measure) {
  name = wording.measure(measure)

  match measure {
    :line(:spent_on(:handwork)) => <strong class="keyed is-handwork">{name}</strong>
    :line(:spent_on(activity)) => <span class="keyed is-{activity.name}">{name}</span>
    :line(:avoidable) => <em>{name}</em>
    else => <strong>{name}</strong>
  }
}

pub data Row {
  number: JobNumber,
  title: Text,
  actual: Text,
  changed: Text,
  verdict: Verdict,
  gain: Quarters,
}

pub Row is fields.Fields

fn row_of(both: Pair, now: Time) -> Row {
  verdict = both.verdict(now)
  Row {
    number: both.changed.ticket.number,
    title: both.changed.ticket.title,
    actual: wording.standing(both.actual, now),
    changed: wording.standing(both.changed, now),
    verdict,
    gain: verdict.sure_gain(),
  }
}

view Verdicts(pairs: List<Pair>, now: Time) {
  live columns = [
    data_table.column("title", "Job"),
    data_table.column("actual", "What happened", sortable: false),
    data_table.column("changed", "Changed shop", sortable: false),
    data_table.column("gain", "Verdict", cell_class: "card-top"),
  ]
  live rows = pairs.map(both => row_of(both, now))
  live table = data_table.table(@rows, row => "{row.number}", @columns)

  <data_table.Table table={@table} label="Each job, beside what happened" class="verdicts">
    view cell(row, field) {
      match field {
        "title" => <button class="link" on.click={choice.choose(row.number)}>
          <cite>{row.title}</cite>
        </button>
        "actual" => "{row.actual}"
        "changed" => "{row.changed}"
        else => <VerdictMark verdict={row.verdict}/>
      }
    }
  </data_table.Table>
}

// A loss is drawn as boldly as a gain, and neither is told by colour alone.
pub view VerdictMark(verdict: Verdict) {
  gain = verdict.sure_gain()

  <span class="verdict" class.gain={gain > 0} class.loss={gain < 0}>
    if gain != 0 {
      <Icon name={if gain > 0 { icons.arrow_left } else { icons.arrow_right }}/>
    }
    {wording.verdict(verdict)}
  </span>
}
