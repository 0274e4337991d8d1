// How many packets a transfer dares to have on their way. It grows until packets are lost and then
// backs off, after TCP's CUBIC, which is why one transfer will fill any queue that it's given.

const first_size = 10.0
const least_size = 2.0
const largest_size = 2000.0

// The share of the window that's kept after a loss.
const backoff = 0.7

// The curve's steepness, in packets per second cubed, and the least growth in each round trip.
const steepness = 0.4
const steady_growth = 0.53

// When the window last backed off, and from what size.
data Setback { ms: Int, peak: F64, seconds_to_peak: F64 }

pub type SendWindow { pub readonly size: F64 = first_size, last_setback: Setback? = none }

pub fn SendWindow.new() -> SendWindow { SendWindow {} }

// Until its first loss, a window doubles in every round trip.
pub fn SendWindow.is_doubling(self) -> Bool { @last_setback is none }

pub fn SendWindow.grow(edit self, arrived: Int, now_ms: Int) {
  each = match @last_setback {
    some(setback) => ((curve(setback, now_ms) - @size) / @size).clamp(steady_growth / @size, 0.5)
    none => 1.0
  }

  @size = min(@size + each * F64(arrived), largest_size)
}

pub fn SendWindow.back_off(edit self, now_ms: Int) {
  seconds_to_peak = (@size * (1.0 - backoff) / steepness).cbrt()
  @last_setback = Setback { ms: now_ms, peak: @size, seconds_to_peak }
  @size = max(@size * backoff, least_size)
}

// The curve climbs quickly back toward the size that met loss, lingers there, and then pushes on.
fn curve(setback: Setback, now_ms: Int) -> F64 {
  seconds = F64(now_ms - setback.ms) / 1000.0 - setback.seconds_to_peak
  setback.peak + steepness * seconds * seconds * seconds
}

test "a window doubles until a loss, backs off, regains its peak, and then passes it" {
  var window = SendWindow()
  for arrived in [10, 20, 40] { window.grow(arrived, 0) }
  expect window.size == 80.0

  window.back_off(0)
  expect window.size == 56.0

  var sizes = List<F64>()
  for ms in 500..=8000 by 500 {
    for _ in 0..(window.size.to_int() else 0) { window.grow(1, ms) }
    sizes.push(window.size)
  }

  expect 78.0 < sizes[7] < 82.0 and sizes[15] > 95.0
}
