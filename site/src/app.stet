// The Doorkeeper's Ledger. The rules are in rules/, and what the GPU draws is in picture/.
import widgets/dialog { Dialog }
import widgets/toasts { ToastList }
import ./book { Book }
import ./desk { Desk }
import ./help { Help }
import ./keys
import ./logbook { Logbook }
import ./next_run { NextRun }
import ./session
import ./stage { Stage }

view Page() {
  <main class="light" on.keydown={keys.press(event)}>
    <Stage/>
    <Book>
      <Desk can_clear={session.run.lab.can_clear_memory()} on.clear={session.clear_memory()}/>
      <section><NextRun/></section>
      <footer class="row">
        <button class="small" on.click={session.start_anew()}>"New run"</button>
        <DialogButton title="Logbook"><Logbook records={session.records}/></DialogButton>
        <DialogButton title="Help"><Help/></DialogButton>
      </footer>
    </Book>
    <ToastList/>
  </main>
}

// A button that shows its children in a dialog.
view DialogButton(title: Str, children: view()) {
  var is_open = false

  <button class="small" on.click={@is_open = true}>{title}</button>
  if @is_open {
    <Dialog aria-label={title} on.close={@is_open = false}>
      children()
      <footer><button on.click={@is_open = false}>"Close"</button></footer>
    </Dialog>
  }
}
