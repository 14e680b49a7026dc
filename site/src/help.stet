import widgets/shortcuts
import ./absence { most_runs_logged }
import ./keys
import ./rules/engine { least_gap_percent }
import ./rules/lab { grace_seconds }
import ./rules/ledger { starting_kelvin, total_energy, usual_flask_kelvin }
import ./rules/memory
import ./rules/run { setup_seconds }
import ./rules/trial { gas_count, limit_seconds }

pub view Help() {
  <h2 tabindex="-1" autofocus>"How it works"</h2>
  <p>
    <b>"Sorting. "</b>
    "The keeper measures each molecule that comes up to a door, and passes fast ones to the "
    "right and slow ones to the left. Only one door can be open at a time, but a stowaway may "
    "still slip in behind."
  </p>
  <p>
    <b>"Lifting. "</b>
    "The engine lets heat flow back from the hot room to the cold, and turns a share of it into "
    "work. The wider the difference, the larger the share, so a full throttle can be wasteful. "
    "Rooms this small differ by chance, so the engine stands still until they differ by "
    "{least_gap_percent}% of the hotter one’s temperature."
  </p>
  <p>
    <b>"Forgetting. "</b>
    "Every measurement lights one of {memory.capacity} lamps, even if the molecule is refused. "
    "To clear a lamp, the weight sinks, and that work ends up as heat in the flask. The "
    "price is kT ln 2, where T is the flask’s temperature, so it goes up as the flask warms. If "
    "the memory is full and the weight can’t pay for {grace_seconds} seconds on end, the run "
    "goes bankrupt."
  </p>
  <p>
    <b>"A warm flask. "</b>
    "The keeper only makes a profit if the flask is far colder than the rooms, as it is at the "
    "usual {usual_flask_kelvin} K. One measurement is worth at most kT ln 2 of work at the rooms’ "
    "temperature, and this keeper wins only a little of that. With a flask as warm as the rooms, "
    "forgetting costs all that even a perfect keeper could gain. Try one at {starting_kelvin} K."
  </p>
  <p>
    <b>"By hand. "</b>
    "Choosing when to open a door is a measurement too, so each shut door that you open lights a "
    "lamp. While the memory is full or being cleared, a shut door stays shut. The lure is free, "
    "which is a cheat: the sorting that it does isn’t in the ledger."
  </p>
  <p>
    <b>"Fair comparison. "</b>
    "Each numbered gas has its own luck, so one run can’t tell you which settings are better. "
    "Change one thing at a time, and give each choice a trial, which plays it on the same "
    "{gas_count} gases for up to {limit_seconds} seconds each. Compare how many rang first, since "
    "the medians leave out the rest. A run with no marks ends the same way whenever you repeat "
    "it. “By hand”, “Lure” and “Adjusted” mark the runs that you had a hand in, which aren’t a "
    "fair test of their setup."
  </p>
  <p>
    <b>"Setting up. "</b>
    "For a run’s first {setup_seconds} seconds, by its own clock, any change to the speeds or the "
    "throttle becomes part of its setup, and leaves no mark. Pause if you need longer: the change "
    "counts once the run goes on. A run with no marks skips to where it would be if it had had "
    "those settings all along, so the molecules may jump. Once the clock shows {setup_seconds}, a "
    "change marks the run “Adjusted”."
  </p>
  <p>
    <b>"While you’re away. "</b>
    "Once {most_runs_logged} runs have ended since your last click, touch or key on this page, or "
    "since it opened, later runs still play but aren’t logged, so that they can’t push yours out "
    "of the logbook. Your next click, touch or key starts the count again, and the run that’s "
    "under way then is logged."
  </p>
  <p>
    <b>"The ledger. "</b>
    "Whatever you do, the molecules, the weight and the flask hold {total_energy.with_commas()} "
    "between them. Can you ring the bell sooner than the keeper does alone, or with less waste?"
  </p>
  <shortcuts.Sheet commands={keys.commands}/>
}
