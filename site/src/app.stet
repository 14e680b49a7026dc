// The Doorkeeper's Ledger. The rules are in rules/, and what the GPU draws is in picture/.
import widgets/dialog { Dialog }
import widgets/toasts { ToastList }
import ./book { Book }
import ./desk { Desk }
import ./logbook { Logbook }
import ./session
import ./stage { Stage }

var shows_logbook = false

view Page() {
  <main class="light">
    <Stage/>
    <Book>
      <Desk can_clear={session.run.can_clear_memory()} on.clear={session.clear_memory()}/>
      <footer class="row">
        <button class="small" on.click={session.start_anew()}>"New run"</button>
        <button class="small" on.click={@shows_logbook = true}>"Logbook"</button>
      </footer>
    </Book>
    if @shows_logbook {
      <Dialog aria-label="Logbook" on.close={@shows_logbook = false}>
        <Logbook entries={session.past_runs}/>
        <footer><button on.click={@shows_logbook = false}>"Close"</button></footer>
      </Dialog>
    }
    <ToastList/>
  </main>
}
