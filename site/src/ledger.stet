// Every job's hours so far, as a table to sort.
import fields
import extra/data_table
import ./calendar { Quarters, Time, hours_text }
import ./choice
import ./craft { JobNumber }
import ./job { Job }
import ./shares { Unit }
import ./shop { Shop }
import ./units
import ./wording

// The four parts of the stay are in the unit that's shown, so that they sort by it.
pub data Row {
  number: JobNumber,
  title: Text,
  standing: Text,
  lateness: Quarters,
  handwork: Int,
  drying: Int,
  avoidable: Int,
  shut: Int,
  stay: Quarters,
}

pub Row is fields.Fields

fn row_of(subject: Job, now: Time, unit: Unit) -> Row {
  counted = unit.amounts(subject.hours())
  Row {
    number: subject.ticket.number,
    title: subject.ticket.title,
    standing: wording.standing(subject, now),
    lateness: subject.lateness(now),
    handwork: counted.handwork,
    drying: counted.drying(),
    avoidable: counted.avoidable(),
    shut: counted.shut,
    stay: subject.stay(now),
  }
}

pub view Ledger(bindery: Shop) {
  live columns = [
    data_table.column("title", "Job"),
    data_table.column("handwork", "Handwork"),
    data_table.column("drying", "Drying"),
    data_table.column("avoidable", "Avoidable delay"),
    data_table.column("shut", "Shop shut"),
    data_table.column("stay", "Stay"),
    data_table.column("lateness", "Standing"),
  ]
  live rows = bindery.jobs.map(each => row_of(each, bindery.now, units.chosen))
  live table = data_table.table(@rows, row => "{row.number}", @columns)

  <data_table.Table table={@table} label="Ledger of hours" class="ledger">
    view cell(row, field) {
      match field {
        "title" => <button class="link" on.click={choice.choose(row.number)}>
          <cite>{row.title}</cite>
        </button>
        "handwork" => "{wording.part_of_stay(row.handwork, units.chosen, row.stay)}"
        "drying" => "{wording.part_of_stay(row.drying, units.chosen, row.stay)}"
        "avoidable" => "{wording.part_of_stay(row.avoidable, units.chosen, row.stay)}"
        "shut" => "{wording.part_of_stay(row.shut, units.chosen, row.stay)}"
        "stay" => <strong>{hours_text(row.stay)}</strong>
        else => <span class.late={row.lateness > 0}>{row.standing}</span>
      }
    }
  </data_table.Table>
}
