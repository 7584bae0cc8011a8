// Every job's hours so far, as a table to sort.
import fields
import extra/data_table
import ./accounts
import ./calendar { Quarters, Time, hours_text }
import ./choice
import ./craft { JobNumber }
import ./job { Job }
import ./readings { Amount, Unit }
import ./shop { Shop }
import ./units
import ./wording

// A part of the stay, as it's shown and as it sorts.
pub data Cell { text: Text, rank: Int }

pub Cell is fields.Fields

fn cell_of(amount: Amount) -> Cell { Cell { text: wording.amount(amount), rank: amount.rank() } }

pub data Row {
  number: JobNumber,
  title: Text,
  standing: Text,
  lateness: Quarters,
  handwork: Cell,
  drying: Cell,
  avoidable: Cell,
  shut: Cell,
  stay: Quarters,
}

pub Row is fields.Fields

fn row_of(subject: Job, now: Time, unit: Unit) -> Row {
  reading = readings.of(accounts.of_job(subject, now), unit)
  Row {
    number: subject.ticket.number,
    title: subject.ticket.title,
    standing: wording.standing(subject, now),
    lateness: subject.lateness(now),
    handwork: cell_of(reading.on(:spent_on(:handwork))),
    drying: cell_of(reading.on(:drying)),
    avoidable: cell_of(reading.on(:avoidable)),
    shut: cell_of(reading.on(:spent_on(:shut))),
    stay: subject.stay(now),
  }
}

pub view Ledger(bindery: Shop) {
  live columns = [
    data_table.column("title", "Job"),
    data_table.column("handwork.rank", "Handwork"),
    data_table.column("drying.rank", "Drying"),
    data_table.column("avoidable.rank", "Avoidable delay"),
    data_table.column("shut.rank", "Shop shut"),
    data_table.column("stay", "Stay"),
    data_table.column("lateness", "Standing"),
  ]
  live rows = bindery.jobs.map(each => row_of(each, bindery.now, units.chosen))
  live table = data_table.table(@rows, row => "{row.number}", @columns)

  <data_table.Table table={@table} label="Ledger of hours" class="ledger">
    view cell(row, field) {
      match field {
        "title" => <button class="link" on.click={choice.choose(row.number)}>
          <cite>{row.title}</cite>
        </button>
        "handwork.rank" => "{row.handwork.text}"
        "drying.rank" => "{row.drying.text}"
        "avoidable.rank" => "{row.avoidable.text}"
        "shut.rank" => "{row.shut.text}"
        "stay" => <strong>{hours_text(row.stay)}</strong>
        else => <span class.late={row.lateness > 0}>{row.standing}</span>
      }
    }
  </data_table.Table>
}
