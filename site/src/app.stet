import icons { Icon }
import widgets/tooltips
import ./benches { Benches }
import ./playhead
import ./presses { Presses }
import ./transport { Transport }

view Page() {
  <div class="page">
    <header class="masthead">
      <h1>"Bindery Press Replay"</h1>
      <p>
        "Three binders, three presses, two invented weeks. Everyone is busy, so why are jobs late?"
      </p>
      <button on.click={playhead.play_from_start()}>
        <Icon name={icons.rotate_ccw}/>"Replay the fortnight"
      </button>
    </header>
    <Transport snapshot={playhead.snapshot}/>
    <div class="spread">
      <main>
        <Presses bindery={playhead.snapshot.shop}/>
        <Benches bindery={playhead.snapshot.shop}/>
      </main>
    </div>
    <tooltips.Tooltips/>
  </div>
}
