// Which causes of a wait a room has space to show.
import ./reading { Cause, to_ms }

// A room has space for this many causes.
const most_listed = 3

// The causes that cost a millisecond or more, which are those that a room's bar shows.
pub fn notable(causes: [Cause]) -> List<Cause> {
  causes.filter(cause => cause.microseconds >= 1000)
}

// The lines under a room's wait.
pub data Listing { causes: List<Cause>, others_ms: Int? = none }

pub fn listing_of(causes: [Cause]) -> Listing {
  spec large = causes.filter(cause => cause.microseconds >= 1000)
  claim result.causes == large[..min(large.size, 3)]
  claim (result.others_ms is not none) == (large.size > 3)

  // With Others, the lines account for every share, however small, to within one rounding.
  claim if result.others_ms is some(ms) and every cause in causes { cause.microseconds >= 0 } {
    -500
      <= causes.sum(cause => cause.microseconds)
        - result.causes.sum(cause => cause.microseconds)
        - ms * 1000
      < 500
  }

  var listed = notable(causes)
  if listed.size <= most_listed { return Listing { causes: listed } }
  listed.truncate(most_listed)
  unlisted = causes.sum(cause => cause.microseconds) - listed.sum(cause => cause.microseconds)
  Listing { causes: listed, others_ms: to_ms(unlisted) }
}
