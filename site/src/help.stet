// Explains the shop, and how its hours are counted.
import widgets/dialog
import widgets/shortcuts
import ./changes { Change }
import ./keys

pub view Help(on.close) {
  <dialog.Dialog class="help" aria-label="How it’s counted" on.close={on.close()}>
    <div class="leaves">
      <section><Counting/></section>
      <section>
        <h2>"The shop, as it happened"</h2>
        <p>
          "It’s open from 08:00 to 17:00 on weekdays. Only Ruth mends and letters. Ivy sews, glues "
          "and makes cases. Folios and leather need the standing press."
        </p>
        <p>
          "Each binder takes the job that’s due soonest, and empties a press only when there’s "
          "nothing to do at the bench. That takes a quarter of an hour."
        </p>
        <h2>"Keys"</h2>
        <shortcuts.Sheet commands={keys.commands}/>
      </section>
      <section><TheChanges/></section>
      <section><Comparing/><Shares/></section>
    </div>
    <footer><button on.click={on.close()}>"Close"</button></footer>
  </dialog.Dialog>
}

view Counting() {
  <h2 tabindex="-1" autofocus>"How it’s counted"</h2>
  <p>
    "Each quarter of an hour of a job’s stay goes under one heading, nights and weekends included. "
    "Every figure stops at the moment on the clock."
  </p>
  <p><strong>"Handwork"</strong> " is time in a binder’s hands, including loading and emptying."</p>
  <p>
    <strong>"Drying"</strong>
    " is the waiting that paste requires. It goes on overnight, and at half "
    "speed in damp air. Whatever runs past the usual time is put down to the damp."
  </p>
  <p>
    <strong>"Delay"</strong>
    " is the rest. While the shop is open it’s avoidable: the job could go "
    "on, but for a press or a binder. If it lacks both, the press gets the blame."
  </p>
  <p>
    "A late job "
    <strong>"got stuck"</strong>
    " at the start of its longest hold-up, of those that "
    "began before it was due."
  </p>
}

view TheChanges() {
  <h2>"The changes"</h2>
  <p>
    <strong>"{Change.empty_first.label}."</strong>
    " A free binder takes out a dry book, the first booked if there are several, before starting "
    "bench work. Nobody puts down work in hand."
  </p>
  <p>
    <strong>{Change.second_press.label}</strong>
    " takes whatever the nipping press takes. A book goes into the first that’s free and will do: "
    "nipping, second nipping, standing."
  </p>
  <p><strong>{Change.tomas_mends.label}</strong> " as fast as Ruth."</p>
  <p><strong>{Change.dehumidifier.label}</strong> " keeps the air fair."</p>
  <p>
    "They apply from the first morning. The orders, the lengths of work and the opening hours stay. "
    "Binders still take the soonest due first, with Ivy choosing before Tomas, and Tomas before Ruth."
  </p>
}

view Comparing() {
  <h2>"Comparing"</h2>
  <p>
    "Both fortnights stop at the clock. A job that has left in only one is “at least” so much "
    "sooner or later, measured to the clock. If it has left in neither, it’s too soon to say."
  </p>
  <p>
    "A change alters only the waiting. Handwork and usual drying differ only while a job is further "
    "on in one fortnight than in the other."
  </p>
}

view Shares() {
  <h2>"Shares of the stay"</h2>
  <p>
    "This switch shows the accounts, the line under each late job and the ledger as shares of the "
    "stay so far. The shop’s are out of all jobs’ stays. A dash means that there’s no stay yet. "
    "The stay itself, lateness, hold-ups and comparisons keep their hours."
  </p>
  <p>
    "Shares are whole numbers, rounded up or down so that they add up to each subtotal and to 100%. "
    "Each is less than one point from the exact share, though not always the nearest, so equal "
    "hours can be a point apart."
  </p>
}
