// Who Slowed the Internet: a household's connection, simulated packet by packet.
import ./views/house { House }

view Page() {
  <main class="dark page">
    <header><h1>"Who slowed the Internet?"</h1></header>
    <House/>
  </main>
}
