# The Doorkeeper's Ledger

This is Maxwell's demon, with its books open. A student sorts fast molecules from slow ones, spends the
difference in temperature on lifting a weight, and sees what the sorting costs.

## How a run goes

Two glass rooms of bouncing molecules are joined by an airlock. An imp, the keeper, measures the
molecules that come up to its doors, and lets fast ones go right and slow ones left. One room glows, the
other frosts over, and an engine between them winds a weight toward a bell.

Every measurement lights one of 24 lamps, which are the keeper's memory. Clearing a lamp lowers the
weight, and that energy goes into a cold flask as waste heat. As the flask warms, clearing costs more.

A run is won if the weight rings the bell, which usually takes the keeper two or three minutes. It's
lost if the flask fills first, or if it goes bankrupt because the weight can't pay to clear a full
memory. The result goes in the logbook, and the next run begins with another *gas*, which is a numbered
way to scatter the molecules.

You can set the speeds that the keeper admits, the engine's throttle, and whether a full memory clears
itself. A fussy keeper wastes more than it earns. You can also work the airlock yourself, at the Slow
pace if that helps, by touching a door or pressing A or D. Hold the pointer anywhere else to lure
molecules toward it, or press L and steer the lure with Shift and the arrows.

## Start it, and make a fair comparison

Run this in the project's folder, and open http://127.0.0.1:8080 in a browser that has WebGPU.

    stet run

Each gas has its own luck, so a fair comparison keeps the gas and changes one thing.

1. Leave the first run alone, or press Fast to hurry it. It has gas 7, and rings the bell in 163
   seconds, with 1,388 wasted.
2. Press Pause, open the Logbook, and press Repeat on that run.
3. Slide the engine throttle to 100%, and press Normal. The same gas now rings in 75 seconds, with 523
   wasted.
4. Press Trial to see whether that was luck. It plays your settings on twenty gases, and the logbook's
   Trials tab shows that 17 of them rang. With the throttle at 50%, 19 do.

## What is proved, and what is only tested

Most of the simulation's rules are proved, including those of the energy, the doors and the keeper. How
the molecules move, and nearly all that the page does, are only tested. "The rules" says which is which
for each subject. `stet prove` checks the proofs, and `stet test` runs the tests.

The proofs hold whatever the student does, and with any flask, but they have these limits.

- They say how a run goes from tick to tick, and don't hold across a jump (see "The first ten seconds").
- They say where molecules and heat can't go, but would still hold if the gas stood still, or a stroke
  moved no heat.
- They don't say that a run gets the gas, flask and settings that she chose, or that the page shows it
  truly. Outside rules/, they cover only the wall chart's scale, erasing, and when a run may be logged.
- They share a few small definitions with the code, which are only tested. Those are where the zones and
  the passage end, the distance to a door, how far a door is open, which side is opposite, whether the
  keeper is clearing, and which result and figures a run reports. They also share the figures 42,000 and
  24, and take a second to be 60 ticks.
- They're only about ticks that don't panic. Wherever it isn't proved, the program checks as it runs
  that each molecule is inside the glass, no energy is negative, no number overflows and no index is out
  of range. A failed check would panic.

The tests draw the picture on a GPU that's simulated in software, and send Chromium their touches. The
page hasn't been tried on a real GPU, on a real phone, or in any browser but Chromium.

## The rules

A *tick* is a sixtieth of a second of the run's time. The *passage* joins the rooms, and the *chamber*
is the part of it between the doors. Each lamp is a *slot* of the memory. A *reading* is the keeper's
measurement of a molecule, and is *current* while the keeper still goes by it.

### Energy and the molecules

These rules are proved:

- **The energy in the molecules, the weight and the waste heat always adds up to 42,000.** So do the
  ledger's five accounts.
- A room's account is the energy of its molecules, and its temperature is their mean energy, rounded
  down. An empty room has no temperature.

These rules are only tested:

- The weight starts with 280 that nobody earned, to pay for the first clearings.
- Molecules move and bounce like elastic balls, and their energies spread as a real gas's do.
- The lure is free. It turns molecules without changing their speed, and fills no slot, so its sorting
  isn't in the ledger.

### The doors

An open door is only a gap, so a stowaway may use one that was opened for another molecule. About 7% of
passes through a doorway are by a molecule that was refused or has no current reading.

These rules are proved:

- **The two doors are never open together,** even by a crack.
- The door that the keeper wants, or that she holds by hand, opens as soon as the other has shut, unless
  hers is waiting for a slot. Any other door closes.
- No molecule enters or leaves a room while its door is shut, or gets from one room to the other in a
  single tick. Only the engine changes the heat behind a shut door.
- During a run, no shut door starts to open without a measurement that filled a slot, whoever works the
  doors. Once a run has ended, she opens doors freely.
- Each time that a door she holds starts to open from fully shut, that fills one slot. Keeping it open,
  shutting it, or catching it before it has shut fills none. Her slots count as measured, and are
  cleared and paid for like any others, but the keeper never opens a door because of one.
- While the memory is full or being cleared, her shut door stays shut. It opens once a slot can be
  filled, if she's still holding it.

### The keeper

These rules are proved:

- **The keeper acts only on molecules that it has measured.** It wants a door just when an admitted
  molecule, whose reading is current, is about to reach that door on the way to its new room. If there
  are several, it serves the one that it measured first.
- Molecules that are unmeasured, refused, or were only measured on an earlier visit make no difference
  to its choice. So it has to measure a stowaway that's left in the chamber before opening a door for
  it.
- In each tick on duty, it measures one molecule in the passage that has no current reading, if there is
  one. The reading has the speed for that molecule's energy at that moment.
- From the left room it admits just the fast molecules that are going right, and from the right room the
  slow ones going left. From the chamber, fast ones go right, slow ones left, and the rest the way that
  they're heading. It goes by the two speeds that were set when it measured the molecule.
- A reading stops being current, for good, just when its molecule leaves the passage, or gets into the
  chamber after being refused. No molecule has two current readings. So one slot takes an admitted
  molecule through both doors, and its verdict stands even if a collision changes its speed.

It's only tested that sorting heats one room and cools the other. Left alone, the keeper has to ring the
bell within four minutes on at least 87 of gases 1 to 100, and does on 92. Five gases are checked to the
tick.

### The memory and the flask

The keeper only makes a profit because the flask is so cold. It usually starts at 2 K.

These rules are proved:

- Every measurement fills one of the 24 slots. Nothing is measured after a run has ended, or while the
  memory is full or being cleared. Each slot stays full until it's cleared, and the oldest goes first.
- Clearing a slot moves its price from the weight to the waste. That's Landauer's kT ln 2, rounded up,
  in a flask that starts at its chosen temperature and gains a whole kelvin for each 250 of waste.
  Nothing else lowers the weight or changes the waste.
- Clearing starts only when it's asked for, or when the memory is full and "Clear when full" is on,
  whoever works the doors. During a run, it then clears a slot at least every third tick, until it finds
  the memory empty or the weight unable to pay.
- Asking changes nothing if the memory is empty, the weight can't pay or the run has ended. Otherwise it
  starts a clearing. That it doesn't also move the run on isn't proved.

It's only tested that a clearing waits for a pause to end, and that the C key does just what the Clear
memory button does, which is nothing while that's disabled.

### The engine

These rules are proved:

- Only a stroke of the engine lifts the weight. A stroke takes heat from the hotter room, and gives the
  colder all that isn't work. The work never beats Carnot's limit for the rooms' exact, unrounded
  temperatures, and is within a unit of it unless the weight reaches the bell.
- The weight never rises on a difference of less than 15% of the hotter room's temperature, going by the
  whole kelvins that the rooms show just before the stroke.
- The engine stands still below that, with its throttle shut, or with a room that's empty or at 0 K.
  Otherwise, while the run lasts, each tick makes a stroke or brings the next one nearer.

It's only tested how fast the engine turns, which molecule of each room a stroke uses, and how much heat
it takes.

### How a run ends

Only the bell, the flask and bankruptcy end a run on show. One with a free slot, or a weight that can
pay to clear one, waits as long as she likes.

These rules are proved:

- A run goes bankrupt just when its memory has been full, with the weight unable to pay for one slot,
  for 30 seconds of the run's time without a break. A stroke that lets the weight pay in the last of
  those ticks is in time, and a later jam has its full 30 seconds.
- The bell rings when the weight reaches 3,000, and the flask is full when the waste does. The bell
  never rings once the flask is full, so a run is lost if the flask fills in the tick that would have
  rung it. A run's result stands.

### The next run

These rules are only tested:

- A new run resets the whole apparatus. Starting one, by New run or Repeat, gives up any run that's
  under way, which is logged as "Gave up".
- Gases are numbered from 1 to 9,999. A visit opens on gas 7, with the usual settings. Each new run
  takes the next number, and 1 after 9,999, unless she has chosen another.
- The flask starts at the whole number of kelvins that she chose before the run, from 2 to 300.
- "Next gas" and "Next flask" show what the next run will get, unless she's midway through typing in
  one. A good value is chosen when she presses Enter or leaves the field, whatever the field held
  before.
- Any other gas or temperature is refused with a reason, and changes nothing. The refusal goes after ten
  real seconds, or as soon as she types in either field.
- Repeat starts a run with a logbook entry's setup, the keeper on duty, "Clear when full" on and the
  lure out, and sets the controls to match. It sets the next flask to the entry's, and the next gas to
  the one after its own, in place of any that she had chosen. It closes the logbook, and leaves the pace
  alone, even during a pause.

### The first ten seconds

A run's *setup* is its gas, its flask's starting temperature, and the two speeds and the throttle that
it has as its first ten seconds end.

These rules are proved:

- While a run's clock shows 0 to 9, new speeds or a new throttle become its setup at the next tick, and
  neither add a mark nor take one off. After that its setup is fixed. Its gas and flask never change.
- Such a change, and nothing else, has a run with no marks played again with its new setup, up to the
  same tick. A marked run goes on from where it is, since playing it again would undo what she did.
- Playing a run again never sets back the clock of one that's still going, so she can't stretch her ten
  seconds.

When a run is played again, the page *jumps* to where the new settings would have got to. The weight may
then rise with no stroke, the waste may fall, lamps may go out unpaid, and molecules may change rooms.
The total is still 42,000, and the run that she now sees has kept every rule from its start.

These rules are only tested:

- At a jump, the sparks that were flying go out, and the flask and the wall chart show the new run at
  once.
- The page says by the sliders that her settings still count, and no control moves when those words go.
- An early change adds no entry to the logbook. One that's made during a pause counts once the run goes
  on, and not if she gives the run up first.

Dragging a slider late in the ten seconds can make the page stutter. The worst frame took 71 ms, or 320
with the processor slowed six times, like a slow phone's.

### Marks

Marks say that she had a hand in a run.

These rules are proved:

- A run is marked "By hand" if the keeper was off duty in some tick, and "Lure" if that was lit in some
  tick.
- It's marked "Adjusted" if she started a clearing, if some tick had "Clear when full" off, or if some
  tick after the first ten seconds had other speeds or throttle than the setup's.
- Nothing else marks a run, and it never loses a mark. So pauses, the pace and anything after its end
  leave none. Nor does asking for a clearing that starts none, as when the keeper is already clearing.
- **A run with no marks depends on its setup alone.** Any two that have one setup, and have ended, have
  the same result, seconds, measurements and waste.

### Trials

These rules are only tested:

- A trial plays her speeds, throttle and chosen flask on gases 1 to 20, unseen and with no marks. It
  counts each result, and takes its medians from the runs that rang.
- One trial goes at a time, beside the run on show, and one that's cancelled isn't logged.

These rules are proved:

- A setup ends in a trial just as it does on show with no marks, or is "Out of time" if that would take
  over 600 seconds.
- A median is the middle of the figures that it's given, or the lower of two.

### The logbook

These rules are proved:

- Adding to the logbook keeps its latest 100 runs and 20 trials, each numbered one after the last of its
  kind. A run's entry has its setup, marks and figures, and there's none for a run that never had a
  tick.
- A run that has ended is only logged once it has been counted toward her absence (below), and that
  count allows it.
- The page only runs Erase after she has confirmed. That nothing else wipes the logbook isn't proved.

These rules are only tested:

- Each run and trial is logged once, unless a reload cuts it short or she has been away too long. The
  logbook outlasts a reload, its numbering goes on, and tabs share it.
- However long she's away, the page logs ten more runs at most. Once ten have ended since her last
  click, touch or key on the page, or since it opened, later runs still play, and each one's
  announcement says that it wasn't logged. They take no number. Trials, and runs that she gives up, are
  logged as ever, and aren't among the ten.
- Her next click, touch or key starts that count again, so a run that's under way then is logged. Moving
  the mouse, turning its wheel and leaving a key held down don't. Each tab keeps its own count.
- Erasing starts the numbers of runs and trials from 1 again, and doesn't stop one that's under way.
- If the browser can't keep or read the logbook, the page says so and carries on. One that can't be read
  is replaced at the next save, and the browser's storage keeps its text under "logbook.unread" until
  she erases the logbook.
- The logbook lists the oldest first, opens at the latest, works by keyboard and fits a phone. While
  it's open, only the newest announcement shows, in a strip above it.

Two tabs that save in the same instant can lose a run, and neither says so. If one tab finds the storage
full and another then saves, the first can stop saving and sharing for the rest of its visit. It does
say that the browser can't keep the logbook.

### Keys, clicks and fingers

These rules are only tested:

- P goes on from a pause at the pace that she last chose. Holding a key does no more than pressing it,
  except to steer the lure.
- The lure belongs to the finger that lit it, so another can work the doors.
- A double click or tap that closes a dialog, on any button or outside it, does just what a single one
  does. That's two presses within 30 pixels that start under half a second apart, however long the
  second is held.
- A swipe up or down that starts anywhere on a slider scrolls the page, and does nothing else. A finger
  sets a slider once it has gone further sideways than up or down, or when it lifts from a tap.

It's easy to mark a run "Lure" by mistake. A swipe that starts on the picture lights the lure and
doesn't scroll the page, and Shift with an arrow lights it even while a slider has the focus.

### What the page shows

It's proved that the wall chart's scale takes in every temperature that it's given.

These rules are only tested:

- The picture draws each part of the apparatus as it stands. A door that she opens lights a green lamp,
  and no frame shows both doors open.
- The wall chart draws both temperatures where its figures put them. It runs from 150 K to 450 K while
  both traces fit that, and otherwise from 0 K to a multiple of 300.
- The advice says why the engine or her door is waiting, and counts down to bankruptcy.
- An empty room's label says "empty", its pen draws nothing, it has no frost, and the advice gives no
  percentage.
- An upright window shows the price of a slot, and never has the focused control under the picture.

## What chance and the lure can still gain

The 15% rule and the price of her doors stop the quick ways to get work for nothing, but not every way.
Rooms this small still drift 15% apart now and then, the engine looks at them for free, and the flask is
so cold that a slot costs very little. These runs were by hand, on gases 7 to 16, at full throttle with
a 2 K flask, for up to an hour.

- Holding one door open left the weight at 280. With the lure in the airlock, it reached 384 at most,
  with no waste.
- Swapping the doors blindly every 2 seconds lost all ten runs, with or without the lure. Every 5
  seconds, without it, one rang the bell and nine were lost.
- Without the lure, swapping them every 10 seconds took the weight as high as 2,680, and every 30
  seconds to 1,933. With the lure and a swap every 10 seconds, nine runs rang, in 28 to 46 minutes. Such
  a run is marked, but can waste less than the keeper does.

## The code

It's all in site/src.

- rules/ has the world, with no drawing. Start with ledger.stet, and then lab.stet and run.stet.
  replay.stet plays a run again after an early change. laws.stet, heat.stet and repeatability.stet only
  serve the claims, and are never run.
- picture/ draws the world. scene.stet puts the parts together, and each is built from the one shape in
  forms.stet.
- The other .stet files are the page. session.stet plays the runs on show, and logs and announces them.
  trial_runner.stet plays trials in a worker, archive.stet keeps the logbook, and logbook.stet shows it.
  desk.stet and next_run.stet have the controls.
- A file's tests are beside it, in the .tests file of the same name. Subjects that span several files
  have their own. Those are picture.tests for pixels, windows.tests for phones and small windows,
  lure.tests, marks.tests and ten_seconds.tests.
- testing/ has the helpers that the page's tests share, and rules/staging.tests has those for the rules'
  tests.

The logbook is a saved type. After changing it, run `stet accept`, and commit what that writes.

The page uses Stet's look, dialog, toasts, tabs, shortcuts, range slider and data table. The balance
isn't a data table, since it's six fixed names and figures with nothing to sort. There are no tooltips,
since every control has its own label.
