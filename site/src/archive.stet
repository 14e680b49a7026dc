// The browser keeps the logbook's records from one visit to the next, and the same in every tab.
import storage
import ./rules/records { Records }
import ./rules/run { Run }
import ./rules/trial { Trial }

const storage_key = "logbook"

live kept = storage.slot(storage_key, Records(), shows_notice: false)
pub live records = @kept.value

// The next save replaces what couldn't be read, and she may not have seen the notice by then.
var opened_unreadable = @kept.is_unreadable

pub fn add_run(run: Run) { @kept.change(it => it.add_run(run)) }

pub fn add_trial(trial: Trial) { @kept.change(it => it.add_trial(trial)) }

pub fn erase() {
  @kept.set(Records())

  // That leaves any text that the slot couldn't read, and the copy that it has made of one.
  for name in [storage_key, "{storage_key}.unread"] { _ = Storage.set(:local, name, none) }
  @opened_unreadable = false
}

pub view StorageNotice() {
  if @kept.has_failed {
    <p class="alert" role="alert">
      "This browser can’t keep the logbook, so a reload will lose its latest changes."
    </p>
  } else if @opened_unreadable or @kept.is_unreadable {
    <p class="alert" role="alert">"The saved logbook couldn’t be read, so this is a new one."</p>
  }
}
