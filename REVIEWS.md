# Reviews

## 8 January 2027, at e130407

One bug was found, and no wrong figure.

### What was tried

The built page was driven in Chromium, and compared with a separate model of README.md's rules.

- **Every quarter of all 16 fortnights,** in hours and in shares: the shop's account, the ledger, the late jobs, and what's in each press with its drying left. All agreed.
- **Around each moment when a job leaves,** in all 16: every verdict, and for a sample of jobs the jump, the account, the hold-ups and the differences from what happened. All agreed.
- Playing while throwing switches, and then scrubbing a fresh page to that moment. The two were the same.
- Double clicks, choosing a job twice, choosing one job from another's jump, sorting, clicks on the timeline, the keys at both ends of the fortnight, reloading and the browser's Back, touch, dark mode, and widths from 320 to 1920 pixels.

No other browser and no screen reader was tried.

### Bug

**1. "When it got stuck" can go to another moment than the one at which the sheet says that the job got stuck.**

- **Input.** Turn on **Tomas mends and letters**, go to Tue 10, 13:00, and choose County Atlas from the late jobs. Press **Go to the end**, and then **When it got stuck**.
- **Right answer.** Mon 9, 15:30. By README.md, a job got stuck at the start of its longest hold-up so far, of those that began before it was due. At the end that's 19½ h without a press, and the box just under the button says so: "Got stuck Mon 9, 15:30, waiting for covering", with Family Bible going into the standing press.
- **What it did.** It went to Wed 4, 10:00, a wait of 6¾ h for a binder, and named Ruth and Tomas. That was the longest when the job was chosen. So one sheet gives two answers, and the button blames the binders where the box blames a press.
- **Also seen** with the same switch for Choir Hymnals, chosen at Wed 11, 13:00 (Thu 5, 14:00 in place of Tue 10, 15:00). And with the second nipping press and the dehumidifier for Wedding Album, chosen at Wed 11, 12:00 (Thu 5, 08:00 in place of Tue 10, 15:00). The model finds no other job whose longest hold-up changes once it's late, and none as it happened.

### For the owner to decide

1. **Should hours lost after a job was due help to pick where it got stuck?** They do now, if the hold-up began before then. County Atlas, above, had lost only 5½ h to the press when it fell due, against 6¾ h to the binders.
2. **May rounding put two jobs in the wrong order?** README.md says that a share isn't always the nearest. As it happened, at Wed 4, 17:45, the ledger's Avoidable delay has Lichen Thesis at 15% (exactly, 14.3%) above Choir Hymnals at 14% (14.7%). Both are within the point that the ticket allows, but the shares are there for comparing jobs. Some column has such a pair at about one moment in ten, though not at the one that the page opens on.
3. **Should "Back to the late jobs" outlast a look at another job?** On a fresh page choose Choir Hymnals, whose sheet names Wedding Album as in the way. Choose Wedding Album in the timeline, and the button is gone. Closing that sheet leaves the clock at Mon 9, 15:45, with "No job is late yet", so she has to scrub back to the list.
