// The fortnight and the moment that the page shows, and the playing that moves the moment on.
import ./archive { Archive }
import ./calendar { Quarters, Time }
import ./changes { Changes, as_it_happened }
import ./replay
import ./scale
import ./shop { Shop }

// The playhead moves steadily along the ruler, so it hurries through the nights.
pub table Speed | label: Str | widths_a_second: F64 {
  slow          | "Slow"     | 12.0
  steady        | "Steady"   | 36.0
  fast          | "Fast"     | 120.0
}

// The page opens late in the fortnight, when there's something to explain.
pub var now: Time = calendar.november(13, 11)
pub var is_playing = false
pub var speed = Speed.steady
pub var changes = as_it_happened

// Both logs stay private, so the views get only the moment on the clock.
var actual_log = Archive.entries(as_it_happened)
var log = @actual_log
pub live snapshot = replay.at(@log, @now, @changes)

// What had really happened by then. It's none while that's the fortnight on show.
pub live actual: Shop? = if @changes == as_it_happened {
  none
} else {
  replay.at(@actual_log, @now).shop
}

pub fn set_changes(wanted: Changes) {
  @changes = wanted
  @log = Archive.entries(wanted)
}

// Going anywhere by hand pauses the replay, so that the moment stays to be read.
pub fn go_to(time: Time) {
  @is_playing = false
  @now = time.clamp(calendar.start, calendar.end)
}

pub fn step(length: Quarters) { go_to(@now + length) }

pub fn play_or_pause() {
  if @now == calendar.end { @now = calendar.start }
  @is_playing = not @is_playing
}

pub fn play_from_start() {
  @now = calendar.start
  @is_playing = true
}

pub fn set_speed(chosen: Speed) { @speed = chosen }

task play {
  run while @is_playing

  var last_frame = await Window.next_frame()
  var travelled = 0.0
  while @now < calendar.end {
    frame = await Window.next_frame()

    // A hidden tab gets no frames, and shouldn't leap ahead when it comes back.
    seconds = min(frame - last_frame, 250.0) / 1000.0
    last_frame = frame
    travelled += seconds * @speed.widths_a_second
    while @now < calendar.end and travelled >= F64(scale.quarter_width(@now)) {
      travelled -= F64(scale.quarter_width(@now))
      @now += 1
    }
  }

  @is_playing = false
}
