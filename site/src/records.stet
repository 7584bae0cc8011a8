// The records of the fortnight so far, each under its own tab.
import widgets/tabs
import ./day_book { DayBook }
import ./ledger { Ledger }
import ./replay { Snapshot }
import ./timeline { Timeline }

table Record | label: Str {
  timeline   | "Timeline"
  ledger     | "Ledger"
  day_book   | "Day book"
}

pub view Records(snapshot: Snapshot) {
  var open = Record.timeline

  <section>
    <tabs.Tabs
      id="records"
      aria-label="Records"
      items={Record.all}
      selected={@open}
      on.select={@open = value}
    >
      view label(record) { {record.label} }
    </tabs.Tabs>
    <tabs.Panel id="records" class="panel">
      match @open {
        :timeline => <Timeline snapshot={snapshot}/>
        :ledger => <Ledger bindery={snapshot.shop}/>
        :day_book => <DayBook written={snapshot.day_book()}/>
      }
    </tabs.Panel>
  </section>
}
