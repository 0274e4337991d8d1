// The packet count, and what the simulation leaves out.
import extra/data_table
import ../ledger { Account, accounts }
import ../network/link { crossing_ms }
import ../session
import ../settings { Plan }
import ../words { percent_text }

const columns = [
  data_table.column("direction", "Direction", sortable: false),
  data_table.column("sent", "Sent", sortable: false, numeric: true),
  data_table.column("delivered", "= Delivered", sortable: false, numeric: true),
  data_table.column("dropped", "+ Dropped", sortable: false, numeric: true),
  data_table.column("on_the_way", "+ On the way", sortable: false, numeric: true),
  data_table.column("used_percent", "Capacity used", sortable: false, numeric: true),
]

live rows = accounts(session.evening.household)

table cell_text(account: Account, field: Str) -> Text {
  _ | "direction"  => if account.direction == :up { "Up" } else { "Down" }
  _ | "sent"       => account.sent.with_commas()
  _ | "delivered"  => account.delivered.with_commas()
  _ | "dropped"    => account.dropped.with_commas()
  _ | "on_the_way" => account.on_the_way.with_commas()
  _ | _            => percent_text(account.used_percent)
}

pub view Books() {
  live table = data_table.table(@rows, account => Text(account.direction.name), columns)

  <section class="panel books" aria-label="The packet count">
    <h2>"Every packet is accounted for"</h2>
    <p class="lead">"These are the totals since the evening began."</p>
    <data_table.Table table={@table} label="Packets in each direction">
      view cell(account, field) { {cell_text(account, field)} }
    </data_table.Table>
    <SmallPrint/>
  </section>
}

fn draining_text(plan: Plan) -> Text {
  slower = plan.slower()
    else return "This line is as fast going up as coming down, so the same queue takes as long to drain either way, and a download can do as much harm."

  longer = if plan.tenths(slower.opposite()) >= 2 * plan.tenths(slower) {
    "far longer"
  } else {
    "longer"
  }

  match slower {
    :up => "The way out of the house is the slower one, so the same queue takes {longer} to drain there. "
      + "Even a film suffers, since it sends receipts that way."
    :down => "On this line the way into the house is the slower one, so the same queue takes {longer} to drain there, "
      + "and a download can do more harm than an upload."
  }
}

view SmallPrint() {
  <details>
    <summary>"Why does one upload do so much harm?"</summary>
    <p>
      "A transfer can't see how fast the line is, so it speeds up until a packet is dropped. "
      "The router drops nothing until its queue is full, so the transfer keeps it nearly full, "
      "and everyone else's packets wait behind all of it. {draining_text(session.evening.household.plan)} "
      "Engineers call this bufferbloat."
    </p>
  </details>
  <details>
    <summary>"What can I do at home?"</summary>
    <p>
      "Look in your router's settings for SQM, Smart Queue, CAKE or fq_codel, which combine fair turns "
      "with a short queue. They need a speed that's set a little under your line's, so that the queue "
      "forms in the router and not in the modem. Failing that, many backup apps have an upload limit."
    </p>
  </details>
  <details>
    <summary>"What does this leave out?"</summary>
    <p>
      "There's one queue in each direction, and every server is {crossing_ms} ms away. Wi-Fi is perfect, "
      "transfers never finish, and the call keeps sending 1 Mbit/s where a real one would lower its quality. "
      "The pictures in the rooms illustrate the figures, and aren't made from the packets."
    </p>
  </details>
}
