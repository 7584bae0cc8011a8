// The bar that stays at the top of the window: the clock, the scrubber and the buttons.
import icons { Icon }
import ./calendar
import ./playhead { Speed }
import ./replay { Snapshot }
import ./ruler
import ./scale
import ./scrubbing
import ./shop { Shop }
import ./usage { Usage }
import ./what_if { Notice }

pub view Transport(snapshot: Snapshot) {
  <section class="transport" aria-label="Replay">
    <ShopClock bindery={snapshot.shop}/>
    <Scrubber snapshot={snapshot}/>
    <Controls/>
    <Notice changes={snapshot.shop.changes}/>
  </section>
}

view ShopClock(bindery: Shop) {
  <div class="clock">
    <span class="date">{calendar.date_text(bindery.now)}</span>
    <strong class="time">{calendar.clock_text(bindery.now)}</strong>
    <span class="conditions">
      <span>
        if calendar.is_open(bindery.now) { "Shop open" } else { "Shop shut" }
      </span>
      <span class.damp={bindery.air == :damp}>
        if bindery.air == :damp { "Damp air" } else { "Fair air" }
      </span>
    </span>
  </div>
}

view Scrubber(snapshot: Snapshot) {
  now = snapshot.shop.now

  // Moves are heard here, since on the slider Stet would capture the mouse from the browser's drag.
  <div class="scrubber" on.pointermove={scrubbing.move(event)}>
    <ruler.Days/>
    <Trouble used={snapshot.usage}/>
    <input
      id="moment"
      type="range"
      aria-label="Moment"
      aria-valuetext={calendar.time_text(now)}
      min="0"
      max={scale.width}
      value={scale.position(now)}
      on.pointerdown={scrubbing.press(event)}
      on.input={scrubbing.slide_to(scale.time_at(value))}
      on.pointerup={scrubbing.lift(event)}
      on.pointercancel={scrubbing.leave_to_scroll()}
      on.touchend={scrubbing.forget_finger()}
      on.touchcancel={scrubbing.forget_finger()}
      // By day, one of the slider's own notches is less than a quarter.
      on.keydown.up.prevent={playhead.step(1)}
      on.keydown.down.prevent={playhead.step(-1)}
    />
  </div>
}

// Behind the scrubber are the damp so far, and a skyline of how many jobs were stuck.
view Trouble(used: Usage) {
  <div aria-hidden="true">
    for span in used.jobs_stuck.spans if span.state > 0 key span.from {
      <ruler.Stretch
        class="skyline"
        from={span.from}
        until={span.until}
        style.height="{span.state * 5}px"
      />
    }
    for span in used.air.spans if span.state == :damp key span.from {
      <ruler.Stretch class="damp-spell" from={span.from} until={span.until}>
        "damp spell"
      </ruler.Stretch>
    }
    <span class="skyline-label">"jobs stuck"</span>
  </div>
}

view Controls() {
  <div class="controls">
    <Skip label="Go to the start" to={calendar.start}><Icon name={icons.skip_back}/></Skip>
    <Skip label="Back an hour" to={playhead.now - calendar.hour}>
      <Icon name={icons.chevron_left}/>
    </Skip>
    <button class="primary play" on.click={playhead.play_or_pause()}>
      if playhead.is_playing {
        <Icon name={icons.pause}/> "Pause"
      } else {
        <Icon name={icons.play}/> "Play"
      }
    </button>
    <Skip label="Forward an hour" to={playhead.now + calendar.hour}>
      <Icon name={icons.chevron_right}/>
    </Skip>
    <Skip label="Go to the end" to={calendar.end}><Icon name={icons.skip_forward}/></Skip>
    <select aria-label="Speed" value={playhead.speed} on.change={playhead.set_speed(value)}>
      for speed in Speed.all { <option value={speed.name}>{speed.label}</option> }
    </select>
  </div>
}

view Skip(label: Str, to: calendar.Time, children: view()) {
  <button class="icon ghost" aria-label={label} data-tip={label} on.click={playhead.go_to(to)}>
    children()
  </button>
}
