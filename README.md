# The Doorkeeper's Ledger

Maxwell's demon, with its books open. Two glass rooms of bouncing molecules are joined by an airlock.
An imp measures the molecules that come up to its doors, and lets fast ones go right and slow ones
left. One room glows, the other frosts over, and an engine between them winds a weight toward a bell.

Every measurement lights one of 24 lamps. Clearing a lamp lowers the weight, and the heat goes into a
cold flask. As that warms, clearing costs more. A run is won if the weight rings the bell. It's lost
if the flask fills first, or if it goes bankrupt. Then the next begins.

    stet run     # serves it at http://127.0.0.1:8080, for a browser that has WebGPU
    stet test
    stet prove

## What you can do

- Watch. Left alone, the keeper usually rings the bell in two or three minutes.
- Set the speeds that it admits, the engine's throttle, and whether a full memory clears itself. A fussy
  keeper wastes more than it earns. The logbook compares your runs, and what you set in a run's first
  ten seconds counts as its setup.
- Touch a door, or press A or D, to work the airlock yourself. Each opening lights a green lamp. The
  slow pace helps.
- Hold the pointer anywhere else to lure molecules toward it. Or press L to light the lure, and steer
  it with Shift and the arrows.
- Choose the next run's gas and flask, repeat a run from the logbook, or try your settings on twenty
  gases in a trial.

## The rules

### Fair experiments

- **A run's setup** is its gas, its flask's starting temperature, and the two speeds and the throttle
  that it has as its first ten seconds end. A run with no marks depends on its setup alone.
- **Every run on show gives her ten seconds** of its own time. While its clock shows 0 to 9, a change to
  either speed or the throttle becomes part of its setup, and the page says so by the sliders.
  - Such a change never marks the run, takes a mark off it, or adds an entry to the logbook.
  - One that's made during a pause counts once the run goes on, and not if she gives the run up first.
  - A run with no marks is at once played again with its new setup, up to the same tick, so that it ends
    as Repeat would. Its clock carries on, but its molecules, lamps and accounts may jump.
    The sparks that were flying go out, and the flask shows this run's waste at once.
  - A marked run isn't played again, since that would undo what she did. It goes on from where it is.
- **Gases** are numbered from 1 to 9,999. A visit opens on gas 7, with the usual settings. Each new run
  takes the next number, and 1 after 9,999, unless she has chosen another.
- **The flask** starts at the whole number of kelvins that she chose before the run, from 2 to 300. Any
  other gas or temperature is refused with a reason, and changes nothing.
- **Marks** say that she had a hand in a run. Pauses, the pace and anything after its end leave none.
  - "By hand": the keeper was off duty in some tick.
  - "Lure": that was lit in some tick.
  - "Adjusted": she started a clearing, or some tick had "Clear when full" off, or some tick after the
    first ten seconds had other speeds or throttle than the setup's.
- **Repeat** starts a run with an entry's setup, the keeper on duty, "Clear when full" on and the lure
  out, and sets the controls to match. A run under way is logged as "Gave up".
- **The logbook** outlasts a reload, with its latest 100 runs and 20 trials, and its numbering goes on.
  It leaves out a run that never had a tick, whatever a reload cut short, and runs that end when she has
  been away too long (below). She can erase it, after confirming. If the browser can't keep or read it,
  the page says so and carries on.
  - Two tabs can lose runs if they save in the same instant, or after the browser's storage has been full.
- **A trial** plays her speeds, throttle and chosen flask on gases 1 to 20, unseen and with no marks.
  One goes at a time, beside the run on show, and one that's cancelled isn't logged. A run of a trial
  that's still going after 600 seconds is "Out of time". The medians are of the runs that rang, and of
  two middle figures they take the lower.

### Only what she means

- **A double click or tap on any button that closes a dialog does just what a single one does.** That's
  two presses in one place, under half a second apart. The time is from the start of one to the start of
  the other, however long the second is held, and one place is within 30 pixels. The same goes for
  closing a dialog by pressing outside it.
- **"Next gas" and "Next flask" show what the next run will get,** unless she's midway through typing in
  one. Any good value that she enters is chosen, whatever the field held before. A refusal goes after ten
  real seconds, or as soon as she types in either field.
- **However long she's away, the page logs ten more runs at most.** Once ten have ended since her last
  click, touch or key on the page, or since it opened, later runs still play, and each one's announcement
  says that it wasn't logged. They take no number, and trials are logged as ever.
  - Her next click, touch or key starts the count again, so a run that's under way then is logged.
  - Moving the mouse, turning its wheel and leaving a key held down don't start it again.
  - A run that she gives up is logged, and isn't one of the ten. Each tab keeps its own count.
- **A swipe up or down that starts anywhere on a slider scrolls the page, and does nothing else.** A finger
  sets a slider once it has gone further sideways than up or down, or when it lifts from a tap.

### Proved

These hold whatever the student does, and with any flask, apart from one jump. When a change in the first
ten seconds has a run played again, the page skips to where the new settings would have got to. The
weight may then rise with no stroke, the waste may fall, lamps may go out unpaid, and molecules may
change rooms. The total is still 42,000, and the run that she now sees has kept every rule from its start.

A *tick* is a sixtieth of a second of the run's time. The *passage* joins the rooms, and the *chamber* is
the part of it between the doors. Each lamp is a *slot* of the memory. A *reading* is the keeper's
measurement of a molecule, and is *current* while the keeper still goes by it.

- **The energy in the molecules, the weight and the waste heat always adds up to 42,000.** So do the
  ledger's five accounts. A room's account is the energy of its molecules, and its temperature is their
  mean energy, rounded down. An empty room has no temperature.
- **The two doors are never open together,** even by a crack.
  - The door that the keeper wants, or that she holds by hand, opens as soon as the other has shut,
    unless hers is waiting for a slot. Any other door closes.
  - No molecule enters or leaves a room while its door is shut, or gets from one room to the other
    in a single tick. Only the engine changes the heat behind a shut door.
- **The keeper acts only on molecules that it has measured.**
  - It wants a door just when an admitted molecule, whose reading is current, is about to reach that
    door on the way to its new room. If there are several, it serves the one that it measured first.
  - Molecules that are unmeasured, refused, or were only measured on an earlier visit make no
    difference to its choice.
- **It admits by speed and direction.** From the left room it admits just the fast molecules that are
  going right, and from the right room the slow ones going left. From the chamber, fast ones go
  right, slow ones left, and the rest the way that they're heading. It goes by the two speeds that were
  set when it measured the molecule.
- **During a run, no shut door starts to open without a measurement that filled a slot,** whoever
  works the doors.
  - Each time that a door she holds starts to open from fully shut, that fills one slot. Keeping it
    open, shutting it, or catching it before it has shut fills none.
  - While the memory is full or being cleared, her shut door stays shut. It opens once a slot can be
    filled, if she's still holding it. Once a run has ended, she opens doors freely.
  - Her slots count as measured, and are cleared and paid for like any others. The keeper never opens
    a door because of one.
- **Every measurement fills a slot,** of which there are 24.
  - In each tick on duty, the keeper measures one molecule in the passage that has no current
    reading, if there is one. The reading has the speed for that molecule's energy at that moment.
  - Nothing is measured after a run has ended, or while the memory is full or being cleared.
  - A reading stops being current, for good, just when its molecule leaves the passage, or gets into
    the chamber after being refused. No molecule has two current readings.
  - Each slot stays full until it's cleared, and the oldest goes first.
- **Clearing a slot moves its price from the weight to the waste.** That's kT ln 2, rounded up, in a
  flask that starts at its chosen temperature and gains a whole kelvin for each 250 of waste. Nothing
  else lowers the weight or changes the waste.
  - Clearing starts only when it's asked for, or when the memory is full and "Clear when full" is
    on, whoever works the doors. During a run, it then clears a slot at least every third tick, until it
    finds the memory empty or the weight unable to pay.
  - Asking changes nothing if the memory is empty, the weight can't pay or the run has ended. Otherwise
    it starts a clearing. That it doesn't also move the run on isn't proved.
- **Only a stroke of the engine lifts the weight.** A stroke takes heat from the hotter room, and gives
  the colder all that isn't work. The work never beats Carnot's limit for the rooms' exact, unrounded
  temperatures, and is within a unit of it unless the weight reaches the bell.
- **The weight never rises on a difference of less than 15%** of the hotter room's temperature, going
  by the whole kelvins that the rooms show just before the stroke.
  - The engine stands still below that, with its throttle shut, or with a room that's empty or at 0 K.
    Otherwise, while the run lasts, each tick makes a stroke or brings the next one nearer.
- **A run goes bankrupt just when its memory has been full, with the weight unable to pay for one slot,
  for 30 seconds** of the run's time without a break. A later jam has its full 30 seconds.
- The bell never rings once the flask is full, and a run's result stands.
- **A run with no marks depends on its setup alone.** Any two that have one setup, and have ended, have
  the same result, seconds, measurements and waste.
  - A run gets each mark just as "Fair experiments" says, and never loses one.
  - Until its clock shows 10, new speeds or a new throttle become its setup at the next tick, and make
    no difference to its marks. After that its setup is fixed. Its gas and flask never change.
  - Only such a change has a run played again, and only if it has no marks. That never sets back the
    clock of a run that's still going, so she can't stretch her ten seconds.
  - In a trial, a setup ends just as it does on show with no marks, or is out of time if that would take
    over 600 seconds.
- **Adding to the logbook keeps its latest 100 runs and 20 trials,** each numbered one after the last. A
  run's entry has its setup, marks and figures, and there's none for a run that never had a tick. That
  each one is added, and that the browser keeps them, is only tested.
- A median is the middle of the figures that it's given, or the lower of two. Picking out the runs that
  rang, and counting each result, is only tested.
- A run that has ended is only logged after the count of her absence has allowed it. Keeping that count is
  only tested.
- The page only runs Erase after she has confirmed. That nothing else wipes the logbook isn't proved.
- The wall chart's scale takes in every temperature that it's given. Giving it the traces, and drawing
  them and its figures, is only tested.

### What the owner has settled

- **An open door is only a gap.** A stowaway may use one that was opened for another molecule. When
  we counted, about 7% of passes through a doorway were by a molecule that was refused or had no current
  reading.
- **One slot is enough for a whole visit.** Once it has admitted a molecule, the keeper follows it
  through both doors for free, and keeps its verdict even if a collision changes its speed.
- **The weight starts with 280 that nobody earned,** to pay for the first clearings.
- **The lure is free.** It turns molecules without changing their speed, and fills no slot, so its
  sorting isn't in the ledger.
- **Only the bell, the flask and bankruptcy end a run on show.** One with a free slot, or a weight that
  can pay to clear one, waits for her for as long as she likes.

### What chance and the lure can still gain

The 15% rule and the price of her doors stop the quick ways to get work for nothing, but not every
way. Rooms this small still drift 15% apart now and then, the engine looks at them for free, and the
flask is so cold that a slot costs very little. These runs were on gases 7 to 16, by hand, at full
throttle, with a 2 K flask, for up to an hour. The weight starts at 280, and the bell is at 3,000.

| What she does | Without the lure | With the lure left in the airlock |
|-|-|-|
| Holds one door open | The weight stayed at 280 | It reached 300 to 384, with no waste |
| Swaps the doors blindly every 2 seconds | All 10 runs were lost | All 10 were lost |
| Every 5 seconds | 1 run rang the bell, and 9 were lost | Not tried |
| Every 10 seconds | It reached 801 to 2,680, with 1,028 wasted | 9 runs rang, in 28 to 46 minutes |
| Every 30 seconds | It reached 633 to 1,933, with 240 wasted | Not tried |

### Where the proofs stop

- They say where molecules and heat can't go, but would still hold if the gas stood still, or a
  stroke moved no heat.
- The claims share a few small definitions with the code: where the zones and the passage end, the
  distance to a door, how far a door is open, which side is opposite, whether the keeper is clearing,
  which result and figures a run reports, and the figures 42,000 and 24. A second is taken to be 60
  ticks. Those are only tested.
- Apart from the chart's scale, erasing and when a run may be logged, they cover the simulation, in rules/,
  and not the page. They don't say that a run gets the gas, flask and settings that she chose, or that the
  page shows it truly.

### Only tested

- That sorting really heats one room and cools the other, and usually rings the bell. Left alone, the
  keeper has to ring it within four minutes on at least 87 of the gases of seeds 1 to 100, and does on
  92.
- That molecules move, bounce like elastic balls and follow the lure, and that their energies spread
  as a real gas's do.
- How fast the engine turns, which molecule of each room a stroke uses, and how much heat it takes.
- That a run with the flask at 2 K goes as it did before the flask could be chosen. Five gases are
  compared with the old program's figures, to the tick.
- Choosing the gas and the flask, starting the next run, and Repeat. The two fields and their refusals are
  compared with a plain model, over drawn steps.
- That a change in the first ten seconds adds no entry to the logbook, and waits for a pause to end.
- That the page says when her settings still count, that no control moves when those words go, and that
  the wall chart follows a run that's played again. By hand, moving a slider in every frame of seconds 8
  and 9 slowed the built page's frames from 17 ms to about 28, and the worst took 71. That was with no GPU.
- That no spark, and none of the flask's waste, is left over from before a run was played again.
- That a double press closes a dialog and does no more. Each way to close one is compared with a single
  press, by mouse and by finger. By hand, it also held with the built page kept busy for 700 ms.
- That a swipe from a slider changes nothing, and that a drag or a tap still sets it. That's with touches
  that Chromium was sent, and not on a real phone.
- Counting the runs since her last click, touch or key, and saying that one wasn't logged.
- That no run or trial is logged twice, and that two tabs share the logbook.
- That a trial plays gases 1 to 20 with her settings, one trial at a time, and can be cancelled. By hand,
  the built page took 7 seconds over the usual settings, and 16 over 200, 720 and throttle 10. It kept
  its 60 frames a second meanwhile, though that was with no GPU, and so no picture.
- The picture, the words and the controls. Tests open the page on a GPU that's drawn in software, and
  look for the molecules, the rooms' glow, the doors, the keeper, its lamps and rings, the piston, the
  weight, the bell, the flask, the sparks, the charts and the lure. It hasn't been run on a real GPU.
- That the advice says why the engine or her door is waiting, and counts down to bankruptcy.
- That the wall chart runs from 150 K to 450 K while both traces fit that, and otherwise from 0 K to a
  multiple of 300.
- That an empty room's label says "empty", its pen draws nothing, it has no frost, and the advice gives
  no percentage.
- That an upright window shows the price of a slot, and never has the focused control under the picture.
- That the logbook works by keyboard and fits a phone, and that no announcement covers it.
- That no frame of the picture shows both doors open.

### Checked as it runs

That a molecule is inside the glass is part of its type, and is checked wherever that isn't proved. So
are overflow, indexes, and that no energy is negative. A failed check would panic, and the proofs are
only about ticks that don't.

## Where the brief was silent

- If a stowaway is left in the chamber, the keeper has to measure it before opening a door for it.
- Clearing costs Landauer's kT ln 2 at the flask's temperature, which usually starts at 2 K. That cold
  flask is the only reason that the keeper makes a profit.
- The C key does just what the Clear memory button does, so nothing while that's disabled. During a
  pause, clearing waits for the run to go on.
- P goes on from a pause at the pace that she last chose. Holding a key does no more than pressing it,
  except to steer the lure.
- The lure belongs to the finger that lit it, so another can work the doors.
- A stroke that lets the weight pay in the last tick of the 30 seconds is in time.
- If the flask fills in the same tick that would have rung the bell, the run is lost.
- A new run resets the whole apparatus, with the same total.
- What she types as the next gas or flask is chosen when she presses Enter or leaves the field.
- Repeat also sets the next flask to the entry's, and the next gas to the one after its own, in place of
  any that she had chosen. It closes the logbook, and leaves the pace alone, even during a pause.
- Asking for a clearing leaves no mark if it starts none, as when the keeper is already clearing.
- Runs and trials are numbered separately. Erasing starts both from 1 again, and doesn't stop a run or a
  trial that's under way. Tabs share one logbook.
- A saved logbook that can't be read is replaced at the next save. The browser's storage keeps its text
  under "logbook.unread" until she erases the logbook.
- The logbook lists the oldest first, and opens at the latest. While it's open, only the newest
  announcement shows, in a strip above it.

## The code

It's all in site/src.

- rules/ has the world, with no drawing. Start with ledger.stet, and then lab.stet and run.stet.
  laws.stet, heat.stet and repeatability.stet only serve the claims, and are never run.
- picture/ draws it. scene.stet puts the parts together, and each is built from the one shape in
  forms.stet.
- The rest is the page. session.stet plays the runs on show, trial_runner.stet plays trials in a worker,
  archive.stet keeps the logbook, and desk.stet and next_run.stet have the controls.

The logbook is a saved type. After changing it, run `stet accept`, and commit what that writes.

The page uses Stet's look, dialog, toasts, tabs, shortcuts, range slider and data table. The balance isn't
a data table, since it's six fixed names and figures with nothing to sort. There are no tooltips, since
every control has its own label.
