// The records of the fortnight so far, each under its own tab.
import widgets/tabs
import ./comparison { Comparison }
import ./day_book { DayBook }
import ./ledger { Ledger }
import ./replay { Snapshot }
import ./shop { Shop }
import ./timeline { Timeline }

table Record | label: Str {
  comparison | "Comparison"
  timeline   | "Timeline"
  ledger     | "Ledger"
  day_book   | "Day book"
}

pub view Records(snapshot: Snapshot, actual: Shop?) {
  // Until a tab is picked, the first is open, so a switch brings up the comparison.
  var picked: Record? = none
  live offered = Record.all.filter(record => record != :comparison or actual is not none)
  live open = @offered.first_where(record => @picked == record) else @offered[0]

  <section>
    <tabs.Tabs
      id="records"
      aria-label="Records"
      items={@offered}
      selected={@open}
      on.select={@picked = value}
    >
      view label(record) { {record.label} }
    </tabs.Tabs>
    <tabs.Panel id="records" class="panel">
      match @open {
        :comparison => if actual is some(other) {
          <Comparison actual={other} changed={snapshot.shop}/>
        }
        :timeline => <Timeline snapshot={snapshot}/>
        :ledger => <Ledger bindery={snapshot.shop}/>
        :day_book => <DayBook written={snapshot.day_book()}/>
      }
    </tabs.Panel>
  </section>
}
