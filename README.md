# Bindery Press Replay

A dashboard that replays two invented weeks in a three-person hand bindery. It separates the drying that paste requires from the time that's lost waiting for a press or a binder.

    stet run --watch    # serves it at http://127.0.0.1:8080, with Node 22.15 or later
    stet prove && stet test --scripts
    stet release        # writes the site to site/dist

It's written in Stet, and has no server. Stet's pages are experimental, and this one has been tried only in Chromium.

## Using it

The page opens on the last morning, with five jobs late. Press **Replay the fortnight** to watch from the first Monday, or drag the scrubber. P plays and pauses, and the left and right arrows step.

On a touch screen, **a swipe's first 15 pixels decide.** If they go further sideways than up or down, it drags the scrubber. Otherwise it scrolls the page, and leaves the clock and play alone. Either holds until the finger lifts. A finger that goes no further than that is a tap, which moves the clock as it lifts.

Choose a late job to open its sheet. The replay jumps to the moment it got stuck, names what was in the way and splits its hours. Below the presses are a timeline, a ledger to sort and the day book. **How it's counted** explains the headings and lists the keys.

With the system's forced colours on, light or dark, the bars, gauges, keys and the scrubber's marks are still drawn. The seven headings then have stronger fills of the page's own, since the system has too few colours to tell them apart.

## Shares of the stay

The switch **Shares of the stay,** above the late jobs or a job's sheet, is off when the page opens. While it's on, these show each figure as a share of the stay so far, in place of its hours: the account on a job's sheet, the shop's account (out of all jobs' stays), the line under each late job, and the ledger's Handwork, Drying, Avoidable delay and Shop shut columns, which then sort by the shares shown. All else stays in hours.

- **A share is a whole number,** such as "22%". It's less than one point from the exact one, and reads the same wherever it's shown.
- **Shares add up as the hours do,** to each subtotal and to 100%. So a share isn't always the nearest whole number. The 100 points are split among handwork, drying and delay, and then each subtotal's points among its own lines. Each is rounded down, and the points left over go to those that lost most by it, or in a tie to the one listed first. Three equal thirds read 34%, 33% and 33%. Each job is rounded by itself, so rounding may put two jobs' close shares out of order.
- **The stay keeps its hours.** An account's foot reads "100% of 98 h". Where the stay is still nothing, each share is "–" and sorts as 0%, and the foot is "0 h".
- **It isn't a change to the shop.** It brings up no notice, and **As it happened** leaves it alone. It doesn't move the clock, start or stop play, or drop a sheet's buttons.

## What if the shop had been run differently?

Four switches replay the same orders in a changed shop, in any combination. The page opens with all off, and **As it happened** turns all off.

- **Empty presses first.** A free binder takes out a dry book, the first booked if there are several, before starting bench work. Nobody puts down work in hand.
- **A second nipping press** takes whatever the nipping press takes. A book goes into the first that's free and will do: nipping, second nipping, standing. It has a card and a lane only while it's on, and is counted and blamed like any press.
- **Tomas mends and letters,** as fast as Ruth, and is named in waits for that work.
- **A dehumidifier** keeps the air fair.

A changed shop may close with a book half in a press. It holds the press overnight, and its card and lane say that it was left until opening.

Changes apply from the first morning, whenever they're switched. The whole page then shows that fortnight, and the bar at the top says that it isn't what happened. Switching neither moves the clock nor starts or stops play. An open sheet stays on its job, but drops **When it got stuck** and **When you chose it**. **Back to the late jobs** stays, and goes back to its moment in whichever fortnight is on show.

While any change is on, a **Comparison** tab has what happened beside the changed shop, both up to the clock. It opens by itself, unless another tab has been picked.

- **For the shop,** jobs out, jobs late, hours late and every line of the account each have both figures and their difference. An overdue job is late up to the clock. A job's sheet has the same for its own account.
- **Each job booked so far has a verdict.** If it has left in both, that's "22 h sooner", "22 h later" or "Same". If in only one, it's "At least 3 h sooner" or "later", measured to the clock, or just "Sooner" or "Later" at the moment it leaves. If in neither, it's "Too soon to say".
- **Gains and losses** are marked alike, by an arrow and a colour, and the jobs sort by verdict. Choosing one works as in the ledger.
- **A change alters only the waiting.** A job that has left in both has the same handwork and usual drying in both, and its other lines' differences add up to how much sooner or later it left.
- **The old rules hold in every combination.** Hours add up to the whole stay, nothing shows from later in either fortnight, and figures depend only on the moment and on which changes are on.

## Where the brief was silent

- **What is a night?** It's drying while the paste is wet. Otherwise it's delay, on a line of its own, and isn't called avoidable.
- **What if a job lacks both a press and a binder?** The press gets the blame. If any of the presses that would do holds a dry book, that book does, and it's to blame until it's out.
- **When did a job get stuck?** At the start of its longest hold-up so far, of those that began before it was due. A hold-up is a wait for one step with one cause, and is measured in working hours. One that began before the job was due counts at its whole length so far, so the answer can change while the job is overdue. If the job was already waiting for another cause, the sheet says since when.
- **Where does When it got stuck go?** Whenever the sheet says "Got stuck", to that moment. Otherwise it goes where it last went, or where choosing the job did, whichever came last.
- **What does a sheet count after a jump?** Only the hours up to the clock. **When you chose it** goes back to the fuller split. That button and **When it got stuck** carry no figures.
- **How long does Back to the late jobs last?** From when a late job is chosen until it's pressed or the sheet is closed, whichever jobs are chosen meanwhile, late or not. It keeps the moment when that first job was chosen. The other two buttons belong to the job on show.
- **What if a binder is free while a job waits?** It's still waiting for a binder. The sheet names those who could do the work, whether they're busy or free.
- **What does a tooltip do as the clock moves?** It closes as soon as its bar would say something else, or has gone, and so it does at a switch. Point at the bar again for a fresh one.
- **Does a table keep its sort?** Only while its tab is open.
- **How much drying remains?** As much as if the air stayed as it is, so the forecast changes when the damp comes and goes.

## The rules that it keeps

### Proved

The page gets its figures by replaying a log of the shop's events up to the clock. These rules are proved of that replay, for any log that it accepts and with any changes on.

- **A job's handwork, drying and delay add up to its whole stay,** from its booking, nights included. Time is kept in quarters of an hour, so no hours are rounded (shop.stet).
- **Nothing from later in the log leaks into the replay.** Two logs that agree up to a moment give just the same at that moment (replay.stet).
- **Each quarter goes on the right line of the account,** and on no other. Each subtotal is made of its own lines (waiting.stet, shop.stet, hours.stet).
  - It's drying just when the book is wet, and is put down to the damp once the paste has had its usual time.
  - It's avoidable just when the shop is open and the job is neither wet nor in hand.
  - A dry book is blamed just when the shop is open, the job is ready, every press that it could use is full, and one of them holds a dry book.
- **A job's hold-ups add up to its avoidable delay,** in all and for each cause (replay.stet).
- **What a hold-up names was in the way when it began,** and a replay to that moment finds the job in that same hold-up. A wait for a press names every press that would do, with its book and whether that's wet, dry or going in. A wait for a binder names all who could do the work, with what each has in hand, if anything. Something is always named, and nothing else is (replay.stet, blame.stet).
- **The late jobs are just those that left after they were due, or are still in the shop after that** (shop.stet). How late they are is only tested.
- **A late job got stuck at its longest hold-up so far,** of those that began before it was due. None is picked for a job that isn't late (hold_ups.stet, replay.stet).
- **No press holds two books, and no binder has two in hand.** No book is in a press that the shop hasn't got, or with a binder who can't do its work. No two jobs have one number (shop.stet).
- **No verdict has to be taken back,** given the right clock and the right times of leaving. It's exact just when the job has left both shops, and too soon to say just when it has left neither. "At least" is measured to the clock, and the final difference goes the same way and is larger (differences.stet). That it's given the right clock and times is only tested.
- **A job's two accounts differ by just its verdict,** if it came into both shops at one moment and has left both (differences.stet). The differences that a sheet prints line by line, and its subtotals in that table, are only tested.
- **Shares add up to 100, and each is less than one point from the exact one.** That's every line and subtotal, for a job and for the shop, once there's any stay. A line with no hours gets no share, and no line's is below 0 or above 100 (shop.stet, shares.stet). Which line gets a spare point is only tested.
- **Paste takes twice as long in damp air.** While the air holds, the drying that remains counts down exactly. When it turns, a fair quarter counts for two damp ones (paste.stet).
- **No drying is skipped.** When a step's handwork is finished, all of its drying is still to do. Only time dries a book, by the air of each quarter, and a wet book is never moved. A book stays in its press until it's taken out, and counts as dry from the moment when it dried (job.stet, shop.stet).

All of these proofs leave out the same things, which are only tested:

- **The page itself:** which figure is put where, how it's worded, marked and sorted, and where a click goes.
- **The logs:** that each follows the orders and the shop's habits, and so that a switch changes the shop as it says. A log is believed about how long handwork took.
- **The shop's ground rules:** the opening hours, who can do what, which presses a shop has, how a job moves from step to step and when it leaves, and where one hold-up ends and the next begins.

A log is checked on every replay. It's refused, with a panic, if an event is from before the fortnight, is out of turn, or has a binder or press that's taken or won't do. That the page's 16 logs are accepted is only tested.

### Checked by the compiler

No view can read a log, the order book or the damp's dates, or replay to another moment. Only playhead.stet may read and replay the logs, by the `only` lines in package.stet. That it passes on nothing from later, and that nothing keeps a figure from a moment shown before, are only tested.

### Only tested

- **The page shows nothing from later.** It's compared with a page whose log stops at the moment on the clock: just before every event, on every job's sheet at 11:00 each day, and after each late job's jump. The sizes of the bars are compared only after the jumps.
- **Nor does a changed page,** which is compared with one whose two logs both stop at the clock. That's done at one moment in every combination, and, with all but the dehumidifier on, just before each of the first ten jobs leaves either fortnight.
- The page shows the same played forward as scrubbed back, and the figures on it add up, both as it happened and in one changed shop. It shows the same after switching in two different orders.
- **In all 16 combinations, the log follows the shop's habits.** Each binder's choice at every quarter is worked out again from the rules above, and arrivals, due dates and lengths of work are as ordered. A job that has left both shops has the same handwork and usual drying in both.
- **Where a sheet's buttons go.** They're compared with a model after generated choices, scrubs, switches and presses, on a small log in which two jobs' longest hold-ups change once they're late.
- **A tooltip says what its bar does, or closes.** That's checked on the last bar of every lane at one moment, through play, steps, a jump and a switch.
- **A swipe scrolls or scrubs, and never both.** Straight, slanting and turning swipes are tried, paused and playing, on Chromium's emulated touch screen and not on a real phone.
- **Every mark shows under forced colours,** light and dark, and each heading's bars match its own mark in the key and no other. test/forced-colours.mjs reads the pixels, in Chromium's emulation of that mode and not on Windows.
- The shop's figures in the comparison, the switches, and what a switch does to an open sheet.
- **The shares on the page** add up, are within a point of the hours on the page, read the same in the ledger, on a sheet and under a late job, and take nothing from later. That's checked at chosen moments, as it happened and in one changed shop. The dashes, the foot, the ledger's order and what the switch leaves alone are read back too.
- **A slow second opinion,** which reads the log directly, agrees on every quarter of every job in all 16 combinations. It agrees with the page on the presses and the rack at every quarter, on each job's final account, on when each hold-up begins, what it loses, what it names and how long its job had already waited, and on each late job's jump. The jumps are read back in all 16. The rest is read back as it happened and in one changed shop, where the presses are read from Tue 10.
- **The presses and the rack across a turn of the air.** No paste in the fortnight is partway dry at a turn, so the page is given another log, in which two are.
- **On generated logs,** a hold-up never takes in a separate wait, the day book has a line for every event, and the presses and benches agree on who's at work.
- Tab reaches the margin and the records, and neither the focus nor the clock is covered, at several widths from 320 pixels. At that width the switches take a tap, the notice stays in sight and the comparison loses no column.
- In every combination, no job waits for a binder while one who could do the work is idle.
- How events move a job through its steps, the opening hours, how late a job is, and the controls. The ledger, day book and timeline are read back at chosen moments, against answers worked out from the log.

## The code

It's all in site/src, but for one test in test/ that drives Chromium itself.

- **The rules** are calendar, changes, paste, craft, track, hours, shares, job, waiting, shop, hold_ups, usage, replay and differences. blame and proofs/ are only for their proofs.
- **The invention** is in invention/. orders has the jobs and the damp spell, and fortnight works through them to write a log. What happened is written when the page is built, and a changed shop's log at each switch. The page gets them from archive, where a test can put another.
- **The state** is playhead, choice, scrubbing and units, which has the switch for shares.
- **The views** start at app, with help from scale, lanes, notes, tips and wording.

The ledger and the comparison's tables are Stet's data_table, and the tabs, tooltips, dialog, shortcuts, icons and base look are Stet's too. These parts were left:

- range_slider has two thumbs, and the scrubber needs one.
- zoomable would take the timeline out of line with the scrubber above it.
- panes fill a window, and this page scrolls.
- menus isn't needed for three plain speeds, which are a `<select>`.
- data_table isn't used for the day book or a job's hold-ups. Each is a list of buttons that only makes sense in order of time.
