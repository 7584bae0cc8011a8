import icons { Icon }
import widgets/tooltips
import ./benches { Benches }
import ./choice
import ./job_sheet { JobSheet }
import ./late_jobs { LateJobs }
import ./overview { Overview }
import ./playhead
import ./presses { Presses }
import ./records { Records }
import ./transport { Transport }

view Page() {
  <div class="page">
    <header class="masthead">
      <h1>"Bindery Press Replay"</h1>
      <p>
        "Three binders, three presses, two invented weeks. Everyone is busy, so why are jobs late?"
      </p>
      <button on.click={playhead.play_from_start()}>
        <Icon name={icons.rotate_ccw}/>"Replay the fortnight"
      </button>
    </header>
    <Transport snapshot={playhead.snapshot}/>
    <main class="spread">
      <div class="floor">
        <Presses bindery={playhead.snapshot.shop}/>
        <Benches bindery={playhead.snapshot.shop}/>
      </div>
      <div class="margin" tabindex="-1">
        if choice.chosen is some(chosen) {
          <JobSheet chosen={chosen} snapshot={playhead.snapshot}/>
        } else {
          <LateJobs bindery={playhead.snapshot.shop}/>
          <Overview snapshot={playhead.snapshot}/>
        }
      </div>
      <Records snapshot={playhead.snapshot}/>
    </main>
    <tooltips.Tooltips/>
  </div>
}
