# Reviews

Both bugs below have since been fixed, and the owner has settled every question. README.md has the rules as they stand.

## 8 January 2027, at e130407

One bug was found, and no wrong figure.

### What was tried

The built page was driven in Chromium, and compared with a separate model of README.md's rules.

- **Every quarter of all 16 fortnights,** in hours and in shares: the shop's account, the ledger, the late jobs, and what's in each press with its drying left. All agreed.
- **Around each moment when a job leaves,** in all 16: every verdict, and for a sample of jobs the jump, the account, the hold-ups and the differences from what happened. All agreed.
- Playing while throwing switches, and then scrubbing a fresh page to that moment. The two were the same.
- Double clicks, choosing a job twice, choosing one job from another's jump, sorting, clicks on the timeline, the keys at both ends of the fortnight, reloading and the browser's Back, touch, dark mode, and widths from 320 to 1920 pixels.

No other browser and no screen reader was tried.

### Bug

**1. "When it got stuck" can go to another moment than the one at which the sheet says that the job got stuck.**

- **Input.** Turn on **Tomas mends and letters**, go to Tue 10, 13:00, and choose County Atlas from the late jobs. Press **Go to the end**, and then **When it got stuck**.
- **Right answer.** Mon 9, 15:30. By README.md, a job got stuck at the start of its longest hold-up so far, of those that began before it was due. At the end that's 19½ h without a press, and the box just under the button says so: "Got stuck Mon 9, 15:30, waiting for covering", with Family Bible going into the standing press.
- **What it did.** It went to Wed 4, 10:00, a wait of 6¾ h for a binder, and named Ruth and Tomas. That was the longest when the job was chosen. So one sheet gives two answers, and the button blames the binders where the box blames a press.
- **Also seen** with the same switch for Choir Hymnals, chosen at Wed 11, 13:00 (Thu 5, 14:00 in place of Tue 10, 15:00). And with the second nipping press and the dehumidifier for Wedding Album, chosen at Wed 11, 12:00 (Thu 5, 08:00 in place of Tue 10, 15:00). The model finds no other job whose longest hold-up changes once it's late, and none as it happened.

### For the owner to decide

1. **Should hours lost after a job was due help to pick where it got stuck?** They do now, if the hold-up began before then. County Atlas, above, had lost only 5½ h to the press when it fell due, against 6¾ h to the binders.
2. **May rounding put two jobs in the wrong order?** README.md says that a share isn't always the nearest. As it happened, at Wed 4, 17:45, the ledger's Avoidable delay has Lichen Thesis at 15% (exactly, 14.3%) above Choir Hymnals at 14% (14.7%). Both are within the point that the ticket allows, but the shares are there for comparing jobs. Some column has such a pair at about one moment in ten, though not at the one that the page opens on.
3. **Should "Back to the late jobs" outlast a look at another job?** On a fresh page choose Choir Hymnals, whose sheet names Wedding Album as in the way. Choose Wedding Album in the timeline, and the button is gone. Closing that sheet leaves the clock at Mon 9, 15:45, with "No job is late yet", so she has to scrub back to the list.

## 8 January 2027, second review, at af3cb16

One small bug was found. The code hasn't changed since the review above, so its bug and questions stand.

### What was tried

The built page was driven in Chromium, on the parts that the first review left.

- **Every quarter of all 16 fortnights,** against a new model: the benches, the rack, "Losing time now", each press's gauge and whom it holds up, how busy the binders have been, the text for every bar of the timeline, and the shop's table in the comparison with its differences. The day book was read at every working quarter and at closing. All agreed.
- **About 3,700 random clicks, keys and scrubs.** After every eighth, the text and the bars were compared with a fresh page set to the same moment, switches, tab and job. They were the same.
- Tooltips while the clock moves. None showed anything from later.
- The keys with the help open and with the focus on each kind of control, where the focus goes when a sheet or a row disappears, slow clicks during play, and drags that leave the scrubber or end where they began.
- Whole replays with every change on, one with the processor slowed six times. They kept pace, and memory held steady.
- Swipes on a phone, a phone on its side, and high-contrast mode, all emulated.

No other browser, real phone or screen reader was tried.

### Bug

**1. A timeline tooltip keeps an earlier moment's hours while the replay plays, and after it stops.**

- **Input.** On a fresh page press **Play**, and at once rest the pointer on the left end of Kitchen Notebook's last red bar, which begins on Fri 13 at 08:00. Leave it there until the replay stops, at 17:00.
- **Right answer.** "No press: dry book in it · 4¼ h from Fri 13, 08:00", which is what the same spot says after **Go to the end**. By SPEC.md, a moment shows the same figures however she came to it.
- **What it did.** It said 3½ h, the bar's length when the tooltip opened. Moving along the bar didn't correct it, but leaving the bar and coming back did.
- **Also seen** in the lanes of Choir Hymnals and the standing press. The gap grows with the bar: played slowly from Tue 10, 08:15, Tide Poems' handwork still read ½ h at 12:30, when it was 4½ h.

### For the owner to decide

1. **Should the page work in high-contrast mode?** With forced colours, as Windows sets them, the timeline has no bars, so it looks as if no work was done. The scrubber's knot, the drying gauges and the split bars vanish too. The figures in words remain. Nothing promises this mode.
2. **Should scrolling on a phone move the clock?** It does if the finger starts on the scrubber, which spans the screen and stays in sight. At 390 pixels wide, an upward swipe from its middle scrolled the page, and also went from Fri 13, 11:00 to Sun 8, 00:30.
3. **Should the ledger keep its order after a look at another tab?** Sort it by Avoidable delay, open Timeline and come back, and it's unsorted.
