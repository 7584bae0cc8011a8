// Explains the shop, and how its hours are counted.
import widgets/dialog
import widgets/shortcuts
import ./keys

pub view Help(on.close) {
  <dialog.Dialog class="help" aria-label="How it’s counted" on.close={on.close()}>
    <div class="leaves">
      <section><Counting/></section>
      <section>
        <h2>"The shop"</h2>
        <p>
          "It’s open from 08:00 to 17:00 on weekdays. Only Ruth mends and letters. Ivy sews, glues "
          "and makes cases. Folios and leather need the standing press."
        </p>
        <p>
          "Each binder takes the job that’s due soonest, and empties a press only when there’s "
          "nothing to do at the bench. That takes a quarter of an hour."
        </p>
        <h2>"Keys"</h2>
        <shortcuts.Sheet commands={keys.commands}/>
      </section>
    </div>
    <footer><button on.click={on.close()}>"Close"</button></footer>
  </dialog.Dialog>
}

view Counting() {
  <h2 tabindex="-1" autofocus>"How it’s counted"</h2>
  <p>
    "Each quarter of an hour of a job’s stay goes under one heading, nights and weekends included. "
    "Every figure stops at the moment on the clock."
  </p>
  <p><strong>"Handwork"</strong> " is time in a binder’s hands, including loading and emptying."</p>
  <p>
    <strong>"Drying"</strong>
    " is the waiting that paste requires. It goes on overnight, and at half "
    "speed in damp air. Whatever runs past the usual time is put down to the damp."
  </p>
  <p>
    <strong>"Delay"</strong>
    " is the rest. While the shop is open it’s avoidable: the job could go "
    "on, but for a press or a binder. If it lacks both, the press gets the blame."
  </p>
  <p>
    "A late job "
    <strong>"got stuck"</strong>
    " at the start of its longest hold-up, of those that "
    "began before it was due."
  </p>
}
