# Reviews

## 2027-01-08, of b749b7e

I played the built page in Chromium with its keys, pointer and touch, mostly stepping its frames myself,
and looked at the picture on a software GPU. I didn't try a real GPU, a real phone or another browser.

Apart from what's listed below, these all went as they should:

- The ticket's cases 1 to 3, with the last change of case 3 at 9.75 seconds.
- 60 runs of random sliders, pauses, doors, lure and "Clear when full". Each one's logged setup and marks
  matched a separate model, and the accounts added up to 42,000 after every step.
- 12 runs that were each changed three times in their ten seconds, on gases from 1 to 9,999 and flasks
  from 2 K to 300 K. Each ended just as its Repeat did.
- A trial that was cancelled, started again, sorted and repeated from, with a slider moved meanwhile.
- Odd text as the next gas, Repeat with speeds at both ends, and letting go of the lure off the picture.
- 116 runs and a reload, two tabs, storage that's full or refused, and a saved logbook that's cut short.

### Bug: "Next gas" can show one gas while the next run gets another

**Input.** On a first visit, "Next gas" shows 8. Type 8 over it, press Enter, and leave the focus there.
Wait for gas 7 to end and gas 8 to start, which is quicker at the Fast pace. To have gas 8 once more,
type 8 over the field again and press Enter. Then press New run, or wait for the next.

**The right answer.** Once gas 8 has started, the field shows 9. After she enters 8, the next run has gas
8. README.md says that what she types "is chosen when she presses Enter", and that a new run takes the
next number "unless she has chosen another".

**What it did.** The field still showed 8 after gas 8 had started. It took her 8 with no refusal, and went
on showing it, but the next run had **gas 9**. So she'd compare her settings on two different gases.

- If she types nothing the second time, the field stays at 8 through later runs. It showed 8 during gas
  10, and only changed to 11 when she left it.
- Her choice is also lost if she deletes the 8 during gas 7, gas 8 starts, and she then enters 8.
- It was right when she entered 42 both times, or left the field in between.

### For the owner to decide

1. **An early change can visibly undo the cost of forgetting.** On gas 2 with a flask at 300 K, set the
   speeds to 100 and 900 late in second 9. In one frame the weight went from 72 to 280, the waste from 208
   to 0, and the lamps from 24 to 20. At 2 K the weight gained 48. The total holds, and README.md and
   Help both mention a jump, but the ticket didn't ask for one. Should the page say so as it happens?
2. **A page that's left open pushes her own runs out of the logbook,** since runs that start by themselves
   count toward the 100. With a 300 K flask at the Fast pace, 116 were logged in 23 minutes, and the
   first 16 had gone. With the usual settings and pace, it would take some four or five hours.
3. **Reaching for a slider can mark the run "Lure".** On an upright phone the sliders are below the first
   screen, and a swipe that starts on the picture lights the lure and doesn't scroll. With the focus on a
   slider, Shift and an arrow light the lure too, and leave the slider where it was.
4. **A tab can stop saving for the rest of its visit.** Storage was full for two of its runs, was freed,
   and then another tab saved a run. The first tab didn't show that run, or save its own next one, so
   each tab had a different run 2. It did go on saying that the browser can't keep the logbook.
5. **Blind play still rings the bell,** as README.md says. On gas 7 at full throttle, with the lure in the
   airlock and the doors swapped every 10 seconds, it rang in 2,320 seconds with only 523 wasted. The
   keeper wastes 1,388 with the usual settings, and Help invites her to waste less. The run is marked.
