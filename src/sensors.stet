// Decides which page the child is looking at. Each page has a sensor that's on while it lies open,
// and the device polls them once a millisecond.

// The page that the sensors show, or none if the book is shut or a leaf is in the air.
pub type Reading = Size?

// A wait has to outlast one swing of a flicker, or it couldn't hide it.
pub const min_wait_ms = 4

pub type Wait = u16 where it >= min_wait_ms

pub data Timing {
  settle_ms: Wait,   // A page is read once it has shown for this long without a break.
  release_ms: Wait,  // It's dropped once it hasn't shown at all for this long.
  keep_ms: u16,      // Its place is kept if it settles again at most this long after that.
}

pub type Debouncer {
  pub readonly timing: Timing,
  pub readonly page: Size? = none,
  away_ms: u16 = 0,  // How long it is since `page` showed.
  latest: Reading = none,
  steady_ms: u16 = 0,  // How long `latest` has lasted, up to the time that it needs to settle.

  // How long no page has been open, until that's longer than a place is kept.
  pub readonly closed_ms: u32 = 0,

  // Every reading so far.
  pub readonly readings: ProofOnly<List<Reading>> = proof_only([]),
}
  claim @page == open_page(@readings, @timing, @readings.size)

  claim if @page is none { @closed_ms <= @timing.keep_ms + 1 } else { @closed_ms == 0 }

  // `steady_ms` and `away_ms` are just what the readings say.
  claim (@steady_ms == 0) == @readings.is_empty()
  claim @steady_ms <= @timing.settle_ms and held(@readings, @latest, @steady_ms, @readings.size)
  claim if @steady_ms < @timing.settle_ms and @steady_ms < @readings.size {
    @readings[@readings.size - 1 - @steady_ms] != @latest
  }
  claim if @page is not none {
    @away_ms < @timing.release_ms
      and @away_ms < @readings.size
      and @readings[@readings.size - 1 - @away_ms] == @page
      and is_gone(@readings, @page, @away_ms, @readings.size)
  }

// The page that's open after the first `end` readings. One that has settled is chosen at once, and
// stays chosen through any short flicker.
pub spec fn open_page(readings: [Reading], timing: Timing, end: Int) -> Size? {
  decreases max(end, 0)

  if end <= 0 or end > readings.size { return none }
  if has_settled(readings, timing, end) { return readings[end - 1] }
  page = open_page(readings, timing, end - 1)
  if is_gone(readings, page, timing.release_ms, end) { none } else { page }
}

// Whether a page has been stopped on and not left since, after the first `end` readings. Having
// settled on an earlier visit isn't enough.
pub spec fn is_stopped_on(readings: [Reading], timing: Timing, page: Size, end: Int) -> Bool {
  any start in 1..=end { is_visit(readings, timing, page, start, end) }
}

// The page had settled by `start`. From then until `end`, it was never gone for the release time,
// and no other page settled.
spec fn is_visit(readings: [Reading], timing: Timing, page: Size, start: Int, end: Int) -> Bool {
  held(readings, page, timing.settle_ms, start) and every now in start..=end {
    not is_gone(readings, page, timing.release_ms, now)
      and if has_settled(readings, timing, now) { readings[now - 1] == page }
  }
}

// Whether each of the `ms` readings before `end` was this one.
pub spec fn held(readings: [Reading], reading: Reading, ms: Int, end: Int) -> Bool {
  0 <= ms <= end <= readings.size and every i in end - ms..end { readings[i] == reading }
}

// Whether the readings before `end` have shown one page for the whole settling time.
pub spec fn has_settled(readings: [Reading], timing: Timing, end: Int) -> Bool {
  0 < end <= readings.size
    and readings[end - 1] is not none
    and held(readings, readings[end - 1], timing.settle_ms, end)
}

// Whether none of the `ms` readings before `end` was this one.
pub spec fn is_gone(readings: [Reading], reading: Reading, ms: Int, end: Int) -> Bool {
  every i in max(end - ms, 0)..min(end, readings.size) { readings[i] != reading }
}

// A page that's merely flipped past is never open, and one that the child stays on always is.
pub proof fn is_open_while_stopped_on(readings: [Reading], timing: Timing, page: Size, end: Int) {
  require 0 <= end <= readings.size
  claim (open_page(readings, timing, end) == page) == is_stopped_on(readings, timing, page, end)

  if end == 0 { return }
  is_open_while_stopped_on(readings, timing, page, end - 1)
}

// What was open at one time doesn't depend on later readings.
pub proof fn ignores_later_readings(
  readings: [Reading],
  longer: [Reading],
  timing: Timing,
  end: Int,
) {
  require 0 <= end <= readings.size and end <= longer.size
  require every i in 0..end { readings[i] == longer[i] }
  claim open_page(longer, timing, end) == open_page(readings, timing, end)

  if end > 0 { ignores_later_readings(readings, longer, timing, end - 1) }
}

// A page only counts as open if no other page's sensor is on.
pub fn scan(levels: [Bool]) -> Reading {
  claim if result is some(page) { page < levels.size and is_alone(levels, page) }
  claim every page in 0..levels.size {
    if is_alone(levels, page) { result == page }
  }

  page = try levels.find(true)
  if levels[page + 1..].has(true) { none } else { page }
}

spec fn is_alone(levels: [Bool], page: Int) -> Bool {
  every i, level in levels { level == (i == page) }
}

pub fn Debouncer.new(timing: Timing) -> Debouncer {
  claim result.timing == timing and result.page is none and result.readings.is_empty()

  Debouncer { timing }
}

pub fn Debouncer.poll(edit self, reading: Reading) {
  claim @readings == old @readings + [reading] and @timing == old @timing

  // A page that has settled is chosen at once, and stays chosen through any short flicker.
  claim if has_settled(@readings, @timing, @readings.size) {
    @page == reading
  } else if is_gone(@readings, old @page, @timing.release_ms, @readings.size) {
    @page is none
  } else {
    @page == old @page
  }

  claim @closed_ms == if @page is none { min(old @closed_ms + 1, @timing.keep_ms + 1) } else { 0 }

  @readings = proof_only(@readings + [reading])
  if reading != @latest {
    @latest = reading
    @steady_ms = 0
  }

  if @steady_ms < @timing.settle_ms { @steady_ms += 1 }
  if reading is not none and @steady_ms == @timing.settle_ms {
    @page = reading
    @away_ms = 0
    @closed_ms = 0
    return
  }

  if @page is not none {
    @away_ms = if reading == @page { 0 } else { @away_ms + 1 }
    if @away_ms == @timing.release_ms { @page = none }
  }

  if @is_keeping_place() { @closed_ms += 1 }
}

// Whether no page is open, and the last one would be in time if it settled in the next poll.
pub fn Debouncer.is_keeping_place(self) -> Bool { @page is none and @closed_ms <= @timing.keep_ms }
