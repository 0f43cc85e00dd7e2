// Decides which page the child is looking at. Each page has a sensor that's on while it lies open,
// and the device polls them once a millisecond.

// The page that the sensors show, or none if the book is shut or a leaf is in the air.
pub type Reading = Size?

pub type Wait = u16 where it >= 1  // In milliseconds.

pub data Timing {
  settle_ms: Wait,   // A page is read once it has shown for this long without a break.
  release_ms: Wait,  // It's dropped once it hasn't shown at all for this long.
}

pub type Debouncer {
  pub readonly timing: Timing,
  pub readonly page: Size? = none,
  away_ms: u16 = 0,  // How long it is since `page` showed.
  latest: Reading = none,
  steady_ms: u16 = 0,  // How long `latest` has lasted, up to the time that it needs to settle.

  // Every reading so far, and how many there had been when `page` settled.
  pub readonly readings: ProofOnly<List<Reading>> = proof_only([]),
  pub readonly settled_at: ProofOnly<Count> = proof_only(Count { value: 0 }),
}
  // A page that was only flipped past is never the one that's read.
  claim if @page is not none { held(@readings, @page, @timing.settle_ms, @settled_at.value) }

  // The two counters are exact.
  claim (@steady_ms == 0) == @readings.is_empty()
  claim @steady_ms <= @timing.settle_ms and held(@readings, @latest, @steady_ms, @readings.size)
  claim if @steady_ms < @timing.settle_ms and @steady_ms < @readings.size {
    @readings[@readings.size - 1 - @steady_ms] != @latest
  }
  claim if @page is not none {
    @away_ms < @timing.release_ms
      and @away_ms < @readings.size
      and @readings[@readings.size - 1 - @away_ms] == @page
      and is_gone(@readings, @page, @away_ms)
  }

pub spec data Count { value: Int }

// Whether each of the `ms` readings before `end` was this one.
pub spec fn held(readings: [Reading], reading: Reading, ms: Int, end: Int) -> Bool {
  0 <= ms <= end <= readings.size and every i in end - ms..end { readings[i] == reading }
}

spec fn has_settled(readings: [Reading], reading: Reading, ms: Int) -> Bool {
  reading is not none and held(readings, reading, ms, readings.size)
}

// Whether none of the last `ms` readings was this one.
pub spec fn is_gone(readings: [Reading], reading: Reading, ms: Int) -> Bool {
  every i in max(readings.size - ms, 0)..readings.size { readings[i] != reading }
}

// A page only counts as open if no other page's sensor is on.
pub fn scan(levels: [Bool]) -> Reading {
  claim if result is some(page) { page < levels.size and is_alone(levels, page) }
  claim every page in 0..levels.size {
    if is_alone(levels, page) { result == page }
  }

  page = try levels.find(true)
  if levels[page + 1..].has(true) { none } else { page }
}

spec fn is_alone(levels: [Bool], page: Int) -> Bool {
  every i, level in levels { level == (i == page) }
}

pub fn Debouncer.new(timing: Timing) -> Debouncer {
  claim result.timing == timing and result.page is none and result.readings.is_empty()

  Debouncer { timing }
}

pub fn Debouncer.poll(edit self, reading: Reading) {
  claim @readings == old @readings + [reading] and @timing == old @timing

  // A page that has settled is chosen at once, and stays chosen through any short flicker.
  claim if has_settled(@readings, reading, @timing.settle_ms) {
    @page == reading
  } else if is_gone(@readings, old @page, @timing.release_ms) {
    @page is none
  } else {
    @page == old @page
  }

  @readings = proof_only(@readings + [reading])
  if reading != @latest {
    @latest = reading
    @steady_ms = 0
  }

  if @steady_ms < @timing.settle_ms { @steady_ms += 1 }
  if reading is not none and @steady_ms == @timing.settle_ms {
    @page = reading
    @settled_at = proof_only(Count { value: @readings.size })
  }

  if @page is none { return }
  @away_ms = if reading == @page { 0 } else { @away_ms + 1 }
  if @away_ms == @timing.release_ms { @page = none }
}
