// Takes a reading for each millisecond, where a dot is none, and returns the page chosen in each.
fn debounced(readings: Str, settle_ms: Wait = 5, release_ms: Wait = 4) -> Text {
  var debouncer = Debouncer(Timing { settle_ms, release_ms, keep_ms: 0 }), chosen = ""
  for reading in readings.bytes {
    debouncer.poll(if reading == '.' { none } else { Int(reading - '0') })
    chosen.add(if debouncer.page is some(page) { "{page}" } else { "." })
  }

  chosen
}

test "only a sensor that's on alone shows a page" {
  expect scan([false, true, false]) == 1
  expect scan([false, false]) is none and scan([true, false, true]) is none and scan([]) is none
}

test "a page is chosen when its flicker has settled" {
  expect debounced("1.1111.111111") == "...........11"
}

test "pages that are flipped past are never chosen" {
  expect debounced("111122221111233333") == ".................3"
}

test "a short flicker is ignored" { expect debounced("11111...12221.1") == "....11111111111" }

test "a page that's left has to settle again" {
  expect debounced("11111....11111") == "....1111.....1"
}

test "a page is dropped even if nothing else settles" {
  expect debounced("1111123232323") == "....1111....."
}

test "a page that settles doesn't wait for the last one's release" {
  expect debounced("111122222", settle_ms: 4, release_ms: 9) == "...111122"
}

test "the shortest and the longest waits" {
  expect debounced("1111....22223333....", settle_ms: 4, release_ms: 4) == "...1111....22223333."
  var debouncer = Debouncer(Timing { settle_ms: 65_535, release_ms: 65_535, keep_ms: 0 })
  for ms in 1..=140_000 {
    debouncer.poll(if ms <= 70_000 { 0 } else { none })
    expect (debouncer.page == 0) == (65_535 <= ms < 135_535)
  }
}
