# The Doorkeeper's Ledger

Maxwell's demon, with its books open. Two glass rooms of bouncing molecules are joined by an airlock.
An imp measures the molecules that come up to its doors, and lets fast ones go right and slow ones
left. One room glows, the other frosts over, and an engine between them winds a weight toward a bell.

Every measurement lights one of 24 lamps. Clearing a lamp lowers the weight, and the heat goes into a
cold flask. As that warms, clearing costs more. A run is won if the weight rings the bell before the
flask fills, and then the next begins.

    stet run     # serves it at http://127.0.0.1:8080, for a browser that has WebGPU
    stet test
    stet prove

## What you can do

- Watch. Left alone, the keeper usually rings the bell in two or three minutes.
- Set the speeds that it admits, the engine's throttle, and whether it clears its own memory. A fussy
  keeper wastes more than it earns. The logbook compares your runs.
- Touch a door, or press A or D, to work the airlock yourself. The slow pace helps.
- Hold the pointer anywhere else to lure molecules toward it.

## The rules

### Proved

- **The energy in the molecules, the weight and the waste heat always adds up to 42,000.** So do the
  five accounts that are worked out for the ledger's page.
- **The two doors are never open together,** even by a crack. A door that's wanted opens as soon as
  the other has shut.
- **The keeper acts only on molecules that it has measured.** While it's on duty, a door only slides
  open for a molecule that its memory holds as admitted. Its choice of door is the same whatever the
  unmeasured molecules are doing. A new reading is always of a molecule in the passage, and has the
  speed that's worked out from that molecule's energy.
- No molecule enters or leaves a room while that room's door is shut.
- The memory holds at most 24 readings, and each stays until it's cleared. Clearing one moves its
  price from the weight to the waste. The price is at least 1, and a weight that can't pay clears
  nothing.
- Collisions leave the weight and the waste alone. The engine does no work between equal temperatures,
  and a stroke never beats Carnot's limit for the temperatures that it's given. Working those out, and
  choosing the stroke's molecules, are only tested.

### Only tested

- Whom the keeper admits, that it opens the right door at the right time, and that this really heats
  one room and cools the other.
- That molecules bounce like elastic balls, that their energies spread as a real gas's do, how energy
  turns into speed, and how fast the price rises.
- The picture, the words and the controls. Tests open the page on a GPU that's drawn in software, and
  look for the molecules, the rooms' glow, the doors, the keeper, its lamps and rings, the piston, the
  weight, the bell, the flask, the sparks, the charts and the lure. It hasn't been run on a real GPU.

That a molecule is inside the glass is part of its type, and is checked wherever that isn't proved.

## Where the brief was silent

- An open door is only a gap, so a stowaway can follow an admitted molecule through. If it's left in
  the chamber, the keeper has to measure it before opening a door for it.
- Clearing costs Landauer's kT ln 2 at the flask's temperature, which starts at 2 K. That cold flask
  is the only reason that the keeper makes a profit. The student's own eyes, and her lure, cost
  nothing. The lure turns molecules without changing their speed.
- The weight starts with 280 of the 42,000, so that the keeper can afford its first clearings.
- A new run resets the whole apparatus, with the same total. The logbook lasts until a reload.

## The code

It's all in site/src.

- rules/ has the world, with no drawing. Start with ledger.stet, and then lab.stet.
- picture/ draws it. scene.stet puts the parts together, and each is built from the one shape in
  forms.stet.
- The rest is the page. session.stet plays the runs, and desk.stet has the controls.

The page uses Stet's look, dialog, toasts, shortcuts, range slider and data table. The balance isn't a
data table, since it's six fixed names and figures with nothing to sort. There are no tabs or
tooltips, since every control fits on one page with its own label.
