# Bindery Press Replay

This page helps the owner of a three-person hand bindery to see why jobs run late when everyone is busy. It replays two invented weeks in her shop, and separates the drying that paste requires from the time that's lost waiting for a press or a binder. It can also replay the same orders in a shop that's run differently.

## Find out why a job was late

You need Stet, and Node 22.15 or later. Run this command in the project's folder, and open http://127.0.0.1:8080.

    stet run --watch

1. The page opens on Friday 13 November at 11:00, with five jobs under **Late jobs**. Wedding Album left 39¾ h late.
2. Click **Wedding Album** in that list. Its sheet opens, and the clock jumps to Thursday 5 November at 08:00, when it got stuck waiting for gluing. The sheet names what was in the way: "Choir Hymnals was still in the lying press, though dry since Wed 4, 18:15."
3. Click **When you chose it** to see its whole stay of 191¾ h. That was 12¾ h of handwork, 43 h of drying and 136 h of delay. The shop was shut for 113½ h of the delay, and the other 22½ h were avoidable. The dry book cost it 8¼ h of those.
4. Click **Back to the late jobs** to choose another.

To watch from the first Monday, click **Replay the fortnight**, or drag the scrubber at the top. Below the presses are a timeline, a ledger and the day book. **How it's counted** explains the headings and lists the keys.

## What is proved, and what is only tested

The page gets its figures by replaying a log of the shop's events up to the clock. The arithmetic of that replay is proved, for any log that it accepts. In particular, a job's hours add up to its whole stay, each hour goes on the right line, what a hold-up names was really in the way, and nothing from later leaks in. Each proved rule is marked below.

The rest is only tested. That includes which figure the page puts where, what a click does, the invented logs, and ground rules such as the opening hours. [Only tested](#only-tested) says where the testing stops. Stet's pages are experimental, and this one has been tried only in Chromium.

## The rules

They hold with any changes on. A mark of *Proved* covers the words before it.

### Counting the hours

- **A job's handwork, drying and delay add up to its whole stay,** from its booking, nights included. Time is kept in quarters of an hour, so no hours are rounded. *Proved in shop.stet.*
- **Each quarter goes on just one line of the account,** as follows, and each subtotal is made of its own lines. *Proved, with these four cases, in waiting.stet, shop.stet and hours.stet.*
  - It's drying just when the book is wet, by day or night. It's put down to the damp once the paste has had its usual time.
  - Otherwise, while the shop is shut, it's delay on a line of its own. It's avoidable just when the shop is open and the job is neither wet nor in hand.
  - An avoidable wait is for a press if the job is ready and every press that would do is full, even if it lacks a binder too. A dry book in any of those presses gets the blame, until it's out.
  - Any other avoidable wait is for a binder, even if one is free.
- **The late jobs are just those that left after they were due, or are still in the shop after that.** *Proved in shop.stet.* An overdue job is late up to the clock.

### Presses and drying

- **No press holds two books, and no binder has two in hand.** No book is in a press that the shop hasn't got, or with a binder who can't do its work. No two jobs have one number. *Proved in shop.stet.*
- **Paste takes twice as long in damp air.** The drying that remains is as much as if the air stayed as it is. So it counts down exactly while the air holds, and at a turn a fair quarter counts for two damp ones. *Proved in paste.stet.*
- **No drying is skipped.** When a step's handwork is finished, all of its drying is still to do. Only time dries a book, by the air of each quarter, and a wet book is never moved. A book stays in its press until it's taken out, and counts as dry from the moment when it dried. *Proved in job.stet and shop.stet.*
- **A book that's half in a press at closing holds it overnight.** Its card and lane say that it was left until opening. Only a changed shop does this.

### Hold-ups

A hold-up is a wait for one step with one cause, and is measured in working hours.

- **A job's hold-ups add up to its avoidable delay,** in all and for each cause. *Proved in replay.stet.*
- **What a hold-up names was in the way when it began,** and a replay to that moment finds the job in that same hold-up. A wait for a press names every press that would do, with its book and whether that's wet, dry or going in. A wait for a binder names all who could do the work, busy or free, with what each has in hand. Something is always named, and nothing else is. *Proved in replay.stet and blame.stet.*
- **A late job got stuck at the start of its longest hold-up so far,** of those that began before it was due. None is picked for a job that isn't late. *Proved in hold_ups.stet and replay.stet.* Each counts at its whole length so far, so the answer can change while the job is overdue. If the job was already waiting for another cause, the sheet says since when.

### The clock

- **Nothing from later shows.** Two logs that agree up to a moment give just the same replay at that moment. *Proved in replay.stet.* By package.stet, the compiler lets only playhead.stet read and replay the logs, so no view can reach a log, the order book, the damp's dates or another moment. That the playhead passes on nothing from later is only tested.
- **The figures depend only on the moment and on which changes are on,** however they were reached. A sheet counts only the hours up to the clock, even after a jump, and its buttons carry no figures.
- **A log is checked on every replay.** It's refused, with a panic, if an event is from before the fortnight, is out of turn, or has a binder or press that's taken or won't do. It's believed about how long handwork took.
- **No switch moves the clock, or starts or stops play.** All begin off.

### A job's sheet

Choosing a job opens its sheet, whether from the late jobs, the timeline, the ledger or the comparison. If it's late, the clock jumps to when it got stuck, and the sheet gains three buttons.

- **When it got stuck** goes to the moment that the sheet gives after "Got stuck". While the sheet gives none, it goes where it last went, or where choosing the job did, whichever came last. Choosing the same job again while it isn't late does the same.
- **When you chose it** goes back to the moment when the job was chosen.
- **Those two belong to the job and the fortnight on show.** Choosing another job, or switching a change, drops them, though a switch leaves the sheet on its job. They're hidden at moments before the job came in.
- **Back to the late jobs** goes to the moment when the first late job was chosen, in whichever fortnight is on show. It lasts until it's pressed or the sheet is closed, whichever jobs are chosen or changes switched meanwhile.

### Shares of the stay

The switch **Shares of the stay,** above the late jobs or a sheet, shows these as shares of the stay so far, and leaves all else in hours: a sheet's account, the shop's account (out of all jobs' stays), the line under each late job, and the ledger's Handwork, Drying, Avoidable delay and Shop shut columns, which then sort by the shares shown. It isn't a change to the shop, so it brings up no notice, drops no buttons, and is left alone by **As it happened**.

- **Shares are whole numbers that add up as the hours do,** to each subtotal and to 100%, for a job and for the shop, once there's any stay. Each line and subtotal is less than one point from its exact share. A line with no hours gets no share, and no line's is below 0 or above 100. *Proved in shop.stet and shares.stet.*
- **So a share isn't always the nearest whole number.** The 100 points are split among handwork, drying and delay, and then each subtotal's among its own lines. Each is rounded down, and the spare points go to those that lost most by it, or in a tie to the one listed first. Three equal thirds read 34%, 33% and 33%. A share reads the same wherever it's shown. Each job is rounded by itself, so two jobs' close shares may be out of order.
- **The stay keeps its hours,** so an account's foot reads "100% of 98 h". Where there's no stay yet, each share is "–" and sorts as 0%, and the foot is "0 h".

### What if the shop had been run differently?

Four switches replay the same orders in a changed shop, in any combination, and **As it happened** turns them all off. A change applies from the first morning, whenever it's switched. The whole page then shows that fortnight, and the bar at the top says that it isn't what happened.

- **Empty presses first.** A free binder takes out a dry book, the first booked if there are several, before starting bench work. Nobody puts down work in hand.
- **A second nipping press** takes whatever the nipping press takes. A book goes into the first that's free and will do: nipping, second nipping, standing. It has a card and a lane only while it's on, and is counted and blamed like any press.
- **Tomas mends and letters,** as fast as Ruth, and is named in waits for that work.
- **A dehumidifier** keeps the air fair.

While any change is on, a **Comparison** tab has what happened beside the changed shop, both up to the clock. It opens by itself, unless another tab has been picked.

- **For the shop,** jobs out, jobs late, hours late and every line of the account each have both figures and their difference. A job's sheet has the same for its own account.
- **Each job booked so far has a verdict.** If it has left both shops, that's "22 h sooner", "22 h later" or "Same". If only one, it's "At least 3 h sooner" or "later", measured to the clock, or just "Sooner" or "Later" at the moment it leaves. If neither, it's "Too soon to say". Gains and losses are marked alike, by an arrow and a colour, and the jobs sort by verdict.
- **No verdict has to be taken back.** Given the right clock and times of leaving, it's of the kind that they call for, and after "At least" the final difference goes the same way and is larger. *Proved in differences.stet.*
- **A job's two accounts differ by just its verdict,** if it came into both shops at one moment and has left both. *Proved in differences.stet.* Its handwork and usual drying are then the same in both, since a change alters only the waiting.

### Controls

- **P plays and pauses,** and the left and right arrows step.
- **On a touch screen, a swipe's first 15 pixels decide.** If they go further sideways than up or down, it drags the scrubber. Otherwise it scrolls the page, and leaves the clock and play alone. Either holds until the finger lifts. A finger that goes no further than that is a tap, which moves the clock as it lifts.
- **A tooltip closes as soon as its bar would say something else,** or has gone, whether the clock moved or a change was switched. Point at the bar again for a fresh one.
- **A table keeps its sort** only while its tab is open.
- **Tab reaches the margin and the records,** and neither the focus nor the clock is covered. On a phone the switches take a tap, the notice stays in sight and the comparison loses no column.
- **Every mark shows under the system's forced colours,** light or dark: bars, gauges, keys and the scrubber's marks. Each of the seven headings then has a stronger fill of the page's own, since the system has too few colours to tell them apart.

## Only tested

No proof covers the page, the logs or the shop's ground rules. The tests go this far.

- **The logs.** All 16 are accepted, and follow the orders and the shop's habits at every quarter, so each switch changes the shop as it says and alters only the waiting. In none does a job wait for a binder while one who could do the work is idle.
- **The ground rules** are the opening hours, who can do what, which presses a shop has, how a job moves through its steps and leaves, and where a hold-up ends. A slow second opinion, which reads the log directly, agrees with the replay on every quarter of every job in all 16. Small generated logs check that a hold-up never takes in a separate wait.
- **The page shows the replay's figures.** The second opinion checks each late job's jump in all 16. It checks the presses, the rack, and each job's final account and hold-ups only as it happened and in one changed shop, whose presses are read from Tue 10. Lateness, the ledger, the day book and the timeline are read at chosen moments. Only small logs check paste that's partway dry as the air turns, that the day book has every event, and that presses and benches agree on who's at work.
- **The page shows nothing from later.** It's compared with a page whose logs stop at the clock. As it happened, that's just before every event, on every sheet once a day, and after each late job's jump, which is the only time that the bars' sizes are compared. With changes on, it's at one moment in each combination, and in one changed shop just before each of the first ten jobs leaves either fortnight.
- **The page's figures add up, and don't depend on the way there.** That's checked at chosen moments, as it happened and in one changed shop, and for two orders of switching.
- **Shares** are read back in those two shops at chosen moments, and checked for leaks at one. Which line gets a spare point is tested on examples and generated accounts.
- **The comparison** is read back at chosen moments. That covers the shop's figures, a sheet's differences and subtotals, and whether a verdict is given the right clock and times.
- **A sheet's buttons** are compared with a model after generated clicks, on one small log in which two jobs' longest hold-ups change. The fortnight has only examples.
- **Tooltips** are checked on the last bar of every lane at one moment, through play, steps, a jump and a switch.
- **Swipes, forced colours and the layout** are tried in Chromium's emulation, and not on a real phone or on Windows. The narrowest width is 320 pixels. The other controls have only examples.

## The code

The page is written in Stet, and has no server.

    stet prove && stet test --scripts    # takes about a quarter of an hour
    stet release                         # writes the site to site/dist

It's all in site/src, but for the test of forced colours in test/, which drives Chromium itself.

- **The rules** are calendar, changes, paste, craft, track, hours, job, waiting, shop, loads, hold_ups, usage, replay, accounts, shares, readings and differences.
- **The invention** is in invention/. orders has the jobs and the damp spell, and fortnight works through them to write a log. What happened is written when the page is built, and a changed shop's log at each switch. The page gets them from archive, where a test can put another.
- **The state** is playhead, choice, scrubbing and units, which has the switch for shares.
- **The views** start at app, with help from scale, lanes, notes, tips and wording.
- **The tests** of x.stet are in x.tests. leaks and layout test the whole page, and browsing, samples and drawn_logs have the helpers that tests share.
- **Some checks look like copies of the code,** and must stay independent of it. They're the spec functions, blame.stet, proofs/, invention/second_opinion.tests and the model in choice.tests.

The ledger and the comparison's tables are Stet's data_table, and the tabs, tooltips, dialog, shortcuts, icons and base look are Stet's too. These parts were left:

- range_slider has two thumbs, and the scrubber needs one.
- zoomable would take the timeline out of line with the scrubber above it.
- panes fill a window, and this page scrolls.
- menus isn't needed for three plain speeds, which are a `<select>`.
- data_table isn't used for the day book or a job's hold-ups. Each is a list of buttons that only makes sense in order of time.
