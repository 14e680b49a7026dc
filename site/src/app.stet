// The Doorkeeper's Ledger. The rules are in rules/, and what the GPU draws is in picture/.
import ./book { Book }
import ./stage { Stage }

view Page() {
  <main class="light">
    <Stage/>
    <Book></Book>
  </main>
}
