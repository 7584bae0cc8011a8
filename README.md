# Bindery Press Replay

A dashboard that replays two invented weeks in a three-person hand bindery. It separates the drying that paste requires from the time that's lost waiting for a press or a binder.

    stet run --watch    # serves it at http://127.0.0.1:8080, with Node 22.15 or later
    stet prove && stet test
    stet release        # writes the site to site/dist

It's written in Stet, and has no server. Stet's pages are experimental, and this one has been tried only in Chromium.

## Using it

The page opens on the last morning, with five jobs late. Press **Replay the fortnight** to watch from the first Monday, or drag the scrubber. P plays and pauses, and the left and right arrows step.

Choose a late job to open its sheet. The replay jumps to the moment it got stuck, names what was in the way and splits its hours. Below the presses are a timeline, a ledger to sort and the day book. **How it's counted** explains the headings and lists the keys.

## Where the brief was silent

- **Does a late job's split travel back with the jump?** No, since that would leak later hours into an earlier moment. The sheet counts up to the moment on the clock. The full split is in the list of late jobs, and **When you chose it** goes back to it.
- **What is a night?** It's drying while the paste is wet. Otherwise it's delay, on a line of its own, and isn't called avoidable.
- **What if a job lacks both a press and a binder?** The press gets the blame. If any of the presses that would do holds a dry book, that book does.
- **When did a job get stuck?** At the start of its longest hold-up so far, of those that began before it was due. A hold-up is a wait for one step with one cause, and is measured in working hours.
- **How much drying remains?** As much as if the air stayed as it is, so the forecast changes when the damp comes and goes.

## The rules that it keeps

These are proved, for any log of events that replays. A log with an impossible event panics.

- **A job's handwork, drying and delay add up to its whole stay,** nights included (shop.stet). Time is kept in quarters of an hour, so no hours are rounded.
- **Nothing from later in the log leaks in.** Two logs that agree up to a moment give identical snapshots of it (replay.stet). A snapshot is made from the log and the moment alone.
- A quarter is classed as drying just when the book is wet, and as avoidable just when the shop is open and the job is neither wet nor in hand. A dry book is blamed just when the shop is open, the job is ready, every press that it could use is full, and one of them holds a dry book (waiting.stet). Adding each quarter to the right line of the account is only tested.
- No press holds two books, and no binder has two in hand (shop.stet).
- Fresh paste takes twice as long in damp air. While the air holds, the drying that remains counts down exactly (paste.stet).
- Of a job's recorded hold-ups that began before it was due, none is longer than the one that's picked (hold_ups.stet). Recording them, and naming what was in the way, is only tested.

These are only tested.

- The page shows the same played forward as scrubbed back, and the figures on it add up. Page tests also read back the presses, sheets, ledger, day book and timeline at chosen moments, against answers worked out from the log.
- Every quarter of every job in the fortnight matches a slow second opinion that reads the log directly. No job in it waits for a binder while one who could do the work is idle.
- The opening hours, lateness, the share of drying that's put down to the damp, and the controls.

## The code

It's all in site/src.

- **The rules** are calendar, paste, craft, track, hours, job, waiting, shop, hold_ups, usage and replay.
- **The invention** is orders, which has the jobs and the damp spell, and fortnight, which works through them to write the log.
- **The state** is playhead and choice.
- **The views** start at app, with help from scale, lanes, notes and wording.

The ledger is Stet's data_table, and the tabs, tooltips, dialog, shortcuts, icons and base look are Stet's too. These parts were left:

- range_slider has two thumbs, and the scrubber needs one.
- zoomable would take the timeline out of line with the scrubber above it.
- panes fill a window, and this page scrolls.
- menus isn't needed for three plain speeds, which are a `<select>`.
- data_table isn't used for the day book or a job's hold-ups. Each is a list of buttons that only makes sense in order of time.
