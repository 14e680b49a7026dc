# Reviews

## 2027-01-08, of b749b7e

I played the built page in Chromium with its keys, pointer and touch, mostly stepping its frames myself,
and looked at the picture on a software GPU. I didn't try a real GPU, a real phone or another browser.

Apart from what's listed below, these all went as they should:

- The ticket's cases 1 to 3, with the last change of case 3 at 9.75 seconds.
- 60 runs of random sliders, pauses, doors, lure and "Clear when full". Each one's logged setup and marks
  matched a separate model, and the accounts added up to 42,000 after every step.
- 12 runs that were each changed three times in their ten seconds, on gases from 1 to 9,999 and flasks
  from 2 K to 300 K. Each ended just as its Repeat did.
- A trial that was cancelled, started again, sorted and repeated from, with a slider moved meanwhile.
- Odd text as the next gas, Repeat with speeds at both ends, and letting go of the lure off the picture.
- 116 runs and a reload, two tabs, storage that's full or refused, and a saved logbook that's cut short.

### Bug: "Next gas" can show one gas while the next run gets another

**Input.** On a first visit, "Next gas" shows 8. Type 8 over it, press Enter, and leave the focus there.
Wait for gas 7 to end and gas 8 to start, which is quicker at the Fast pace. To have gas 8 once more,
type 8 over the field again and press Enter. Then press New run, or wait for the next.

**The right answer.** Once gas 8 has started, the field shows 9. After she enters 8, the next run has gas
8. README.md says that what she types "is chosen when she presses Enter", and that a new run takes the
next number "unless she has chosen another".

**What it did.** The field still showed 8 after gas 8 had started. It took her 8 with no refusal, and went
on showing it, but the next run had **gas 9**. So she'd compare her settings on two different gases.

- If she types nothing the second time, the field stays at 8 through later runs. It showed 8 during gas
  10, and only changed to 11 when she left it.
- Her choice is also lost if she deletes the 8 during gas 7, gas 8 starts, and she then enters 8.
- It was right when she entered 42 both times, or left the field in between.

### For the owner to decide

1. **An early change can visibly undo the cost of forgetting.** On gas 2 with a flask at 300 K, set the
   speeds to 100 and 900 late in second 9. In one frame the weight went from 72 to 280, the waste from 208
   to 0, and the lamps from 24 to 20. At 2 K the weight gained 48. The total holds, and README.md and
   Help both mention a jump, but the ticket didn't ask for one. Should the page say so as it happens?
2. **A page that's left open pushes her own runs out of the logbook,** since runs that start by themselves
   count toward the 100. With a 300 K flask at the Fast pace, 116 were logged in 23 minutes, and the
   first 16 had gone. With the usual settings and pace, it would take some four or five hours.
3. **Reaching for a slider can mark the run "Lure".** On an upright phone the sliders are below the first
   screen, and a swipe that starts on the picture lights the lure and doesn't scroll. With the focus on a
   slider, Shift and an arrow light the lure too, and leave the slider where it was.
4. **A tab can stop saving for the rest of its visit.** Storage was full for two of its runs, was freed,
   and then another tab saved a run. The first tab didn't show that run, or save its own next one, so
   each tab had a different run 2. It did go on saying that the browser can't keep the logbook.
5. **Blind play still rings the bell,** as README.md says. On gas 7 at full throttle, with the lure in the
   airlock and the doors swapped every 10 seconds, it rang in 2,320 seconds with only 523 wasted. The
   keeper wastes 1,388 with the usual settings, and Help invites her to waste less. The run is marked.

## 2027-01-08, a second look, of 01b906f

The code is as it was above, and the "Next gas" bug is still there. I played the built page in Chromium,
looking where the first review didn't. I didn't try a real GPU, a real phone or another browser either.

Apart from what's listed below, these all went as they should:

- The ticket's cases 4 to 7.
- 40 runs of random play, with flasks from 2 K to 300 K. In each of 19,200 frames, the total, the price
  of a slot, and what the advice said of the engine and of bankruptcy agreed with the figures on show.
- Eight trials, some with settings at their ends, sorted by three columns. Five of their runs, which
  filled the flask, went bankrupt or ran out of time, went the same way when repeated.
- A trial with the server out of reach, and again once it was back.
- Leaving the page and coming Back, also after another tab had added to the logbook or erased it.
- Declining to erase, erasing from another tab while a trial was open, and a full logbook that gained a
  run while it was open.
- Shortcuts from sliders, buttons, fields and dialogs, typing a gas or flask as a run started, and
  pushing the two speeds into each other by key, pointer and touch.
- A crash of the software GPU in mid-run, small and sideways windows, dark mode and forced colors.

### Bug: a double click on Repeat can play another setup, with no mark

**Input.** In a window of 1280 by 900, leave a first visit alone until nine runs are logged, which is
quicker at the Fast pace. Run 6 is gas 12, with the usual settings, and rang the bell in 145 seconds. Open
the logbook, double-click the middle of run 6's Repeat, and touch nothing else.

**The right answer.** Gas 12 plays with speeds of 380 and 540, and rings in 145 seconds with 1,148 wasted,
as run 6 did. README.md says that Repeat "starts a run with an entry's setup" and "sets the controls to
match". Help says that "a run with no marks ends the same way whenever you repeat it".

**What it did.** The logbook closed, and the fast speed went to **590**. The run **filled the flask** in
231 seconds, with 3,002 wasted and no marks. The slider and the new entry do show 590, but nothing warns
her, so she sees a win repeated as a loss. My two clicks were 160 ms apart.

- On run 9, it set the throttle to 65, and the run rang in 113 seconds in place of 189. A single click
  gave 189.
- On a phone of 390 by 664, a double tap on run 9's Repeat set the fast speed to 810.
- In a window of 1920 by 950, it kept the setup, but marked the run "Lure" on all four rows that I tried.
- It depends on the row and the window. Many other rows came to no harm.

### For the owner to decide

These follow on from the five above.

6. **Scrolling on a phone can move a slider.** At 390 by 664, a swipe straight down that started on the
   throttle's track scrolled the page, and also took the throttle from 50 to 85. One on the speeds' track
   took 540 to 850. Both were at 15 seconds, and marked the run "Adjusted". It's how Chromium's sliders
   behave, but these span the page, and she has to scroll to get from them to the clock.
7. **Two windows that save in the same instant lose one of the runs,** and neither says so. When a script
   pressed New run in both at once, 10 of 20 runs were logged. At 2 ms apart 19 were, and at 5 ms all 20.
   It should be rare: four pairs of windows that I opened together and left alone lost nothing.
8. **On a slow phone, an early change stutters.** With the processor slowed six times, frames took 18 ms,
   but up to 320 ms while I dragged the throttle in seconds 7 to 9. README.md gives 71 at full speed.
9. **A refusal outstays its cause.** After she enters gas 0, the field goes back to 8, but "Refused: gases
   are whole numbers" stays until she types again. It was still under a good gas 50 seconds into the next
   run.
