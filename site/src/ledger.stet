// Every job's hours so far, as a table to sort.
import fields
import extra/data_table
import ./calendar { Quarters, Time, hours_text }
import ./choice
import ./craft { JobNumber }
import ./job { Job }
import ./shop { Shop }
import ./wording

pub data Row {
  number: JobNumber,
  title: Text,
  standing: Text,
  lateness: Quarters,
  handwork: Quarters,
  drying: Quarters,
  avoidable: Quarters,
  shut: Quarters,
  stay: Quarters,
}

pub Row is fields.Fields

fn row_of(subject: Job, now: Time) -> Row {
  counted = subject.hours()
  Row {
    number: subject.ticket.number,
    title: subject.ticket.title,
    standing: wording.standing(subject, now),
    lateness: subject.lateness(now),
    handwork: counted.handwork,
    drying: counted.drying(),
    avoidable: counted.avoidable(),
    shut: counted.shut,
    stay: subject.stay(now),
  }
}

pub view Ledger(bindery: Shop) {
  live columns = [
    data_table.column("title", "Job"),
    data_table.column("handwork", "Handwork"),
    data_table.column("drying", "Drying"),
    data_table.column("avoidable", "Avoidable delay"),
    data_table.column("shut", "Shop shut"),
    data_table.column("stay", "Stay"),
    data_table.column("lateness", "Standing"),
  ]
  live rows = bindery.jobs.map(each => row_of(each, bindery.now))
  live table = data_table.table(@rows, row => "{row.number}", @columns)

  <data_table.Table table={@table} label="Ledger of hours" class="ledger">
    view cell(row, field) {
      match field {
        "title" => <button class="link" on.click={choice.choose(row.number)}>
          <cite>{row.title}</cite>
        </button>
        "handwork" => "{hours_text(row.handwork)}"
        "drying" => "{hours_text(row.drying)}"
        "avoidable" => "{hours_text(row.avoidable)}"
        "shut" => "{hours_text(row.shut)}"
        "stay" => <strong>{hours_text(row.stay)}</strong>
        else => <span class.late={row.lateness > 0}>{row.standing}</span>
      }
    }
  </data_table.Table>
}
