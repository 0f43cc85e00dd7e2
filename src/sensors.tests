// Takes a reading for each millisecond, where a dot is none, and returns the page chosen in each.
fn debounced(readings: Str, settle_ms: Wait = 3, release_ms: Wait = 2) -> Text {
  var debouncer = Debouncer(Timing { settle_ms, release_ms }), chosen = ""
  for reading in readings.bytes {
    debouncer.poll(if reading == '.' { none } else { Int(reading - '0') })
    chosen.add(if debouncer.page is some(page) { "{page}" } else { "." })
  }

  chosen
}

test "only a sensor that's on alone shows a page" {
  expect scan([false, true, false]) == 1
  expect scan([false, false]) is none and scan([true, false, true]) is none and scan([]) is none
}

test "a page is chosen when its flicker has settled" {
  expect debounced("1.11.1111") == ".......11"
}

test "pages that are flipped past are never chosen" {
  expect debounced("1122112333") == ".........3"
}

test "a short flicker is ignored" { expect debounced("111.121.1") == "..1111111" }
test "a page that's left has to settle again" { expect debounced("111..111") == "..11...1" }

test "a page is dropped even if nothing else settles" {
  expect debounced("111232323") == "..11....."
}

test "a page that settles doesn't wait for the last one's release" {
  expect debounced("11222", settle_ms: 2, release_ms: 9) == ".1122"
}

test "the shortest and the longest waits" {
  expect debounced("1.23.", settle_ms: 1, release_ms: 1) == "1.23."
  var debouncer = Debouncer(Timing { settle_ms: 65_535, release_ms: 65_535 })
  for ms in 1..=140_000 {
    debouncer.poll(if ms <= 70_000 { 0 } else { none })
    expect (debouncer.page == 0) == (65_535 <= ms < 135_535)
  }
}
