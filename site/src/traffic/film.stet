// A film player. It fetches two seconds of film at a time into a buffer, and settles for a worse
// picture as that buffer drains.
import ./transfer { piece_size }

pub const scene_ms = 2000
pub const full_buffer_ms = 16_000

// A film always begins at its lowest quality, which is nobody's fault. It also has this long to
// show its first picture.
const opening_ms = 3 * scene_ms

pub table Quality | label: Str | kilobits: Int {
  lowest          | "360p"     | 750
  low             | "480p"     | 1500
  fair            | "720p"     | 3000
  high            | "1080p"    | 6000
  highest         | "4K"       | 15_000
}

// How many pieces one scene takes.
pub fn Quality.pieces(self) -> Int { @kilobits * scene_ms / 8 / piece_size }

data Request { quality: Quality, age_ms: Int = 0 }

pub type Player {
  scenes: Deque<Quality> = Deque(),
  pub readonly played_ms: Int = 0,
  request: Request? = none,
  // How fast the last scene came, in kilobits a second.
  speed: Int = 0,
  // Whether it has ever been left with nothing to show, when it should have been playing.
  has_stopped: Bool = false,
}

pub fn Player.new() -> Player { Player {} }

pub fn Player.buffered_ms(self) -> Int { @scenes.size * scene_ms - @played_ms % scene_ms }

// This is none while the buffer is empty.
pub fn Player.showing(self) -> Quality? { try @scenes.first() }

pub fn Player.is_opening(self) -> Bool { @played_ms < opening_ms and not @has_stopped }

pub fn Player.is_stalled(self) -> Bool { @has_stopped and @scenes.is_empty() }

// The quality of the scene that was fetched last, if that's still to finish playing.
pub fn Player.newest(self) -> Quality? { try @scenes.last() }

// Whether the last scene came in the best quality, and it hasn't had to ask for a worse one since.
pub fn Player.is_fetching_its_best(self) -> Bool {
  @newest() == some(:highest) and (@request?.quality else :highest) == :highest
}

// Plays for a millisecond, and returns the quality of the scene to ask for, if it's time to.
pub fn Player.tick(edit self, is_still_fetching: Bool) -> Quality? {
  if not @scenes.is_empty() {
    @played_ms += 1
    if @played_ms % scene_ms == 0 { @scenes.pop_front() }
  }

  if edit @request is some(request) {
    request.age_ms += 1
    if is_still_fetching {
      is_due = @played_ms > 0 or request.age_ms >= opening_ms
      if is_due and @scenes.is_empty() { @has_stopped = true }
      return none
    }

    @speed = request.quality.kilobits * scene_ms / request.age_ms
    @scenes.push_back(request.quality)
    @request = none
  }

  if @buffered_ms() > full_buffer_ms - scene_ms { return none }
  quality = affordable(@speed, @buffered_ms())
  @request = Request { quality }
  quality
}

// The best quality whose next scene should arrive within a quarter of what's buffered.
fn affordable(speed: Int, buffered_ms: Int) -> Quality {
  Quality.all.last_where(quality => 4 * quality.kilobits * scene_ms <= speed * buffered_ms)
    else :lowest
}

// On a line that's just as fast, an emptier buffer never gets a better picture.
pub proof fn quality_follows_the_buffer(speed: u32, emptier: u16, fuller: u16) {
  require emptier <= fuller
  claim affordable(speed, emptier).kilobits <= affordable(speed, fuller).kilobits
}
