// The Doorkeeper's Ledger. The rules are in rules/, and what the GPU draws is in picture/.
import ./stage { Stage }

view Page() {
  <main class="dark"><Stage/></main>
}
