// Where the logbook's records are kept.
import ./rules/records { Records }
import ./rules/run { Run }
import ./rules/trial { Trial }

pub var records = Records()

pub fn add_run(run: Run) { @records.add_run(run) }

pub fn add_trial(trial: Trial) { @records.add_trial(trial) }
