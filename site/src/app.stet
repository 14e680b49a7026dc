// The Doorkeeper's Ledger. The rules are in rules/, and what the GPU draws is in picture/.
import ./book { Book }
import ./desk { Desk }
import ./session
import ./stage { Stage }

view Page() {
  <main class="light">
    <Stage/>
    <Book>
      <Desk can_clear={session.run.can_clear_memory()} on.clear={session.clear_memory()}/>
    </Book>
  </main>
}
