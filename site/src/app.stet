// Who Slowed the Internet: a household's connection, simulated packet by packet.
import ./views/attic { Attic }
import ./views/books { Books }
import ./views/chart { Chart }
import ./views/finder { Finder }
import ./views/house { House }
import ./views/remedies { Remedies }
import ./views/router { Router }
import ./views/top_bar { TopBar }
import ./views/what_if { WhatIf }

view Page() {
  <main class="dark page">
    <TopBar/>
    <Attic/>
    <House/>
    <div class="bench">
      <Remedies/>
      <Router/>
      <Chart/>
      <WhatIf/>
      <Finder/>
      <Books/>
    </div>
  </main>
}
