// The Doorkeeper's Ledger. The rules are in rules/, and what the GPU draws is in picture/.
import widgets/dialog { ConfirmDialog, Dialog }
import widgets/toasts { ToastList }
import ./absence
import ./archive { StorageNotice }
import ./book { Book }
import ./desk { Desk }
import ./double_press { EventStamps, PressClock }
import ./help { Help }
import ./keys
import ./logbook { Logbook }
import ./next_run { NextRun }
import ./rules/setup { Setup }
import ./session
import ./stage { Stage }
import ./trial_runner { TrialRunner }

with PressClock = EventStamps {}

// The logbook is only erased once she has confirmed it.
claim before archive.erase() { dialog.confirm returned true }

// A run that has ended is only logged if the count allows it. Any other is one that she gave up.
claim before archive.add_run(run) {
  run.lab.outcome() is none or absence.allows_logging returned true
}

// That count has taken in the run.
claim before absence.allows_logging() { absence.count_run called }

view Page() {
  var shows_logbook = false
  var shows_help = false

  fn repeat(setup: Setup) {
    session.repeat(setup)
    @shows_logbook = false
  }

  <main
    class="light"
    class.shows-logbook={@shows_logbook}
    on.mount={
      absence.watch_for_her()
      double_press.drop_second_presses()
    }
    on.keydown={keys.press(event)}
  >
    <Stage/>
    <Book>
      <Desk
        can_clear={session.run.lab.can_clear_memory()}
        is_setup_open={session.run.is_setup_open()}
        on.clear={session.clear_memory()}
      />
      <section><NextRun/><TrialRunner/></section>
      <footer class="row">
        <StorageNotice/>
        <button class="small" on.click={session.start_anew()}>"New run"</button>
        <DialogButton title="Logbook" is_open={edit @shows_logbook}>
          <Logbook on.repeat={repeat(value)}/>
        </DialogButton>
        <DialogButton title="Help" is_open={edit @shows_help}><Help/></DialogButton>
      </footer>
    </Book>
    <ConfirmDialog/>
    <ToastList/>
  </main>
}

// A button that shows its children in a dialog.
view DialogButton(title: Str, edit is_open: Bool, children: view()) {
  <button class="small" on.click={@is_open = true}>{title}</button>
  if @is_open {
    <Dialog aria-label={title} on.close={@is_open = false}>
      children()
      <footer><button on.click={@is_open = false}>"Close"</button></footer>
    </Dialog>
  }
}
