// The keyboard's shortcuts. They also stand in for the scrubber's own keys, which would move it by
// a distance and not by a time.
import widgets/shortcuts { Command }
import ./calendar { Quarters, day, hour }
import ./choice
import ./playhead

pub type Action = play_or_pause | step(Quarters) | close_sheet

pub const commands: List<Command<Action>> = [
  Command { id: :play_or_pause, label: "Play or pause", keys: "p" },
  Command { id: :step(-1), label: "Back a quarter of an hour", keys: "left" },
  Command { id: :step(1), label: "Forward a quarter of an hour", keys: "right" },
  Command { id: :step(-hour), label: "Back an hour", keys: "shift+left" },
  Command { id: :step(hour), label: "Forward an hour", keys: "shift+right" },
  Command { id: :step(-day), label: "Back a day", keys: "[" },
  Command { id: :step(day), label: "Forward a day", keys: "]" },
  Command { id: :close_sheet, label: "Close the job sheet", keys: "escape" },
]

pub fn run(wanted: Action) {
  match wanted {
    :play_or_pause => playhead.play_or_pause()
    :step(length) => playhead.step(length)
    :close_sheet => choice.close()
  }
}
