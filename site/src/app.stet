import icons { Icon }
import widgets/shortcuts
import ./archive { Archive }
import ./benches { Benches }
import ./choice
import ./help { Help }
import ./job_sheet { JobSheet }
import ./keys
import ./late_jobs { LateJobs }
import ./overview { Overview }
import ./playhead
import ./presses { Presses }
import ./records { Records }
import ./replay { Snapshot }
import ./shop { Shop }
import ./tips { Tooltips }
import ./transport { Transport }
import ./units { SharesSwitch }
import ./what_if { Switches }

with Archive = archive.Invented {}

view Page() {
  var listener = shortcuts.Listener()

  <div
    class="page"
    on.keydown={if @listener.press(event, keys.commands) is some(wanted) { keys.run(wanted) }}
  >
    <Masthead/>
    <Switches/>
    <Transport snapshot={playhead.snapshot}/>
    <Dashboard snapshot={playhead.snapshot} actual={playhead.actual}/>
    <Tooltips/>
  </div>
}

view Masthead() {
  var shows_help = false

  <header class="masthead">
    <h1>"Bindery Press Replay"</h1>
    <p>"Two invented weeks in a hand bindery. Everyone is busy, so why are jobs late?"</p>
    <button on.click={playhead.play_from_start()}>
      <Icon name={icons.rotate_ccw}/>"Replay the fortnight"
    </button>
    <button class="ghost" on.click={@shows_help = true}>"How it’s counted"</button>
  </header>
  if @shows_help { <Help on.close={@shows_help = false}/> }
}

view Dashboard(snapshot: Snapshot, actual: Shop?) {
  <main class="spread">
    <div class="floor">
      <Presses bindery={snapshot.shop}/>
      <Benches bindery={snapshot.shop}/>
    </div>
    // It scrolls by itself, so the keyboard has to reach it even when it holds no button.
    <section class="margin" tabindex="0" aria-label="Jobs and their hours">
      <SharesSwitch/>
      if choice.chosen is some(chosen) {
        <JobSheet chosen={chosen} snapshot={snapshot} actual={actual}/>
      } else {
        <LateJobs bindery={snapshot.shop}/>
        <Overview snapshot={snapshot}/>
      }
    </section>
    <Records snapshot={snapshot} actual={actual}/>
  </main>
}
