import test_tabs { BrowserTab, becomes_true, css, open_tab, wait }
import ./evening { Evening }
import ./experience { Experience, Mood }
import ./family { Activity, Running }
import ./filling { Filling }
import ./household { Household }
import ./loss { Loss }
import ./reading { Cause, Reading }
import ./search { Findings, Search }
import ./settings { Plan, Settings, basic_plan, family_plan, premium_plan }

pub const three_plans: List<Plan> = [basic_plan, family_plan, premium_plan]

// Opens the page at a low frame rate, which makes a long wait cheap.
pub fn open_page() -> BrowserTab {
  tab = open_tab("/")
  tab.set_frame_rate(4)
  tab
}

pub fn open_paused() -> BrowserTab {
  tab = open_page()
  tab.click("Pause")
  tab
}

pub const all_six: List<Text> = ["call", "sync", "backup", "game", "download", "film"]
pub const opening_four: List<Text> = ["call", "backup", "game", "film"]

// An evening that's paused at 0:00, with just these activities and these remedies. The line is
// written down/up, and is chosen from the menu if it's one of the three plans.
pub fn open_evening(line: Str, activities: [Text], settings: Settings = Settings {}) -> BrowserTab {
  tab = open_paused()
  for activity in all_six {
    is_on = tab.is_checked(css(".room.of-{activity} input"))
    if is_on != activities.has(activity) { flip(tab, activity) }
  }

  tab.type("Resize the queue", "{settings.queue_step}")
  tab.type("Cap big transfers", "{settings.cap_percent}")
  if settings.is_fair { tab.click("Give each device a fair turn") }

  // Only a change of line begins the evening again, and the page opens on 50/5.
  if line == "50/5" { tab.type("Internet plan", "basic") }
  match line {
    "25/3" => tab.type("Internet plan", "basic")
    "50/5" => tab.type("Internet plan", "family")
    "100/10" => tab.type("Internet plan", "premium")
    else => {
      (down, up) = line.cut('/')
      use_speeds(tab, down, up else panic("{line} isn't written down/up"))
    }
  }

  expect text_of(tab, ".clock") == "0:00"
  tab
}

// Runs a paused evening, a quarter second at a time, and pauses it as the clock reaches this time.
pub fn play_until(tab: BrowserTab, time: Str) {
  tab.click("Resume")
  while text_of(tab, ".clock") != time { wait(250ms) }
  tab.click("Pause")
}

// Replays catch up even during a pause. In these tests' evenings, 120 frames are enough for that.
pub fn wait_for_replays(tab: BrowserTab) {
  expect becomes_true(30s, () => not tab.has_text(css(".what-if"), "Replaying"))
}

pub const find = "Find our best setting"

pub fn run_search(tab: BrowserTab) {
  tab.click(find)
  expect becomes_true(5s, () => tab.is_visible("The search has finished."))
}

pub const down_box = "Download (Mbit/s)"
pub const up_box = "Upload (Mbit/s)"

pub fn use_speeds(tab: BrowserTab, down: Str, up: Str) {
  tab.type("Internet plan", "own")
  tab.type(down_box, down)
  tab.type(up_box, up)
  tab.click("Use these speeds")
}

pub fn text_of(tab: BrowserTab, selector: Str) -> Text {
  [text] = tab.texts(css(selector)) else panic("{selector} isn't just one element")
  text
}

// The first number in a text.
pub fn number_in(text: Str) -> F64 {
  for word in text.replace(",", "").replace("%", "").words() {
    if word.to_float() is some(number) { return number }
  }

  panic("there's no number in {text}")
}

pub fn number_of(tab: BrowserTab, selector: Str) -> F64 { number_in(text_of(tab, selector)) }

pub fn moods(tab: BrowserTab) -> List<Text> { tab.texts(css(".room .mood")) }

pub fn mood_of(tab: BrowserTab, activity: Str) -> Text { text_of(tab, ".room.of-{activity} .mood") }

// A table as the page shows it. A row goes by how its first cell begins.
pub data Grid { headings: List<Text>, rows: List<List<Text>> }

pub fn grid_of(tab: BrowserTab, selector: Str) -> Grid {
  headings = tab.texts(css("{selector} thead th"))
  cells = tab.texts(css("{selector} tbody :is(th, td)"))
  Grid { headings, rows: cells.chunks(headings.size).map(row => row) }
}

// The cells that follow the row's name.
pub fn Grid.row(self, name: Str) -> List<Text> { @whole_row(name)[1..] }

pub fn Grid.column(self, heading: Str) -> List<Text> { @rows.map(row => row[@place_of(heading)]) }

pub fn Grid.cell(self, name: Str, heading: Str) -> Text { @whole_row(name)[@place_of(heading)] }

fn Grid.whole_row(self, name: Str) -> List<Text> {
  [row] = @rows.filter(it => it[0].starts_with(name)) else panic("{name} isn't just one row")
  row
}

fn Grid.place_of(self, heading: Str) -> Int {
  @headings.find_where(it => it == heading) else panic("{heading} isn't among {@headings}")
}

// "What if?", without its last column, which has the buttons.
pub fn what_if(tab: BrowserTab) -> Grid {
  Grid { headings, rows } = grid_of(tab, ".what-if")
  kept = headings.size - 1
  Grid { headings: headings[..kept], rows: rows.map(row => row[..kept]) }
}

// Sent, delivered, dropped and on the way, in the row "Up" or "Down".
pub fn packet_counts(tab: BrowserTab, direction: Str) -> List<Text> {
  books = grid_of(tab, ".books")
  ["Sent", "= Delivered", "+ Dropped", "+ On the way"].map(it => books.cell(direction, it))
}

// Going up, and then coming down.
pub fn drop_counts(tab: BrowserTab) -> List<Text> { grid_of(tab, ".books").column("+ Dropped") }

pub fn flip(tab: BrowserTab, activity: Str) { tab.click(css(".room.of-{activity} input")) }

// The number that an element's own style gives to a property.
pub fn style_number(tab: BrowserTab, selector: Str, property: Str) -> F64 {
  style = tab.attribute(css(selector), "style") else ""
  number_in((style.cut_text("{property}:").1 else "").replace(";", " "))
}

// The word and the round trip in the call's room.
pub fn call_text(tab: BrowserTab) -> Text {
  "{mood_of(tab, "call")} at {text_of(tab, ".room.of-call .figures strong")}"
}

pub fn live_through(
  edit home: Household,
  time: Duration,
  activities: [Activity],
  settings: Settings,
) {
  running = Running.of(activities)
  for _ in 0..time.ms() { home.tick(running, settings) }
}

pub fn finish(take search: Search, step_ms: Size = 7001) -> Findings {
  loop {
    if search.findings() is some(found) { return found }
    search.advance(step_ms)
  }
}

// The evening that the page opens on.
pub fn opening() -> Evening {
  var evening = Evening(family_plan, Running.of([:call, :game, :film]))
  evening.advance(12_000, Settings {})
  evening.toggle(:backup)
  evening.advance(8000, Settings {})
  evening
}

pub const upward = Filling { direction: :up, capacity_tenths: 50 }
pub const downward = Filling { direction: :down, capacity_tenths: 500 }

// A made-up room on 50/5, which waits so long behind each of these activities.
pub fn felt(
  activity: Activity,
  mood: Mood,
  waits_ms: [(Activity, Int)],
  loss: Loss = Loss {},
) -> Experience {
  wait_ms = waits_ms.sum(wait => wait.1)
  causes = waits_ms.map(((cause, ms)) => Cause { activity: cause, microseconds: ms * 1000 })
  reading = Reading { causes, wait_ms, delay_ms: wait_ms + 26, longer_queue: :up, loss }
  Experience { activity, mood, word: "", reading, fillings: [upward, downward] }
}
