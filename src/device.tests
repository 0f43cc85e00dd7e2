import bytes
import ./helpers { small_book }

const timing = Timing { settle_ms: 5, release_ms: 4 }

// Takes a page's number for each millisecond, or a dot for none, and returns the sound of each.
fn heard(readings: Str, switch_at: Int = 99) -> Text {
  source = small_book()
  tables = Tables(source.pages)
  var device = Device(tables, timing), sound = List<u8>()
  for ms, digit in readings.bytes {
    reading: Reading = if digit == '.' { none } else { Int(digit - '1') }
    device.poll(reading, if ms < switch_at { :first } else { :second })
    sound.push(
      if device.play(tables, 1) is some(burst) { source.sound[burst.address] } else { '.' }
    )
  }

  sound.utf8_lossy()
}

test "only the page that the child stops on is read" {
  expect heard("11112222.44444444") == ".............xyz."
}

test "the story carries on through a flicker" {
  expect heard("111111...12221.111") == "....abcdefghij...."
}

test "a page that's left goes quiet, and starts again if it's opened again" {
  expect heard("1111111....111111") == "....abcdef.....ab"
}

test "a page that was read earlier is silent when it's only flipped past" {
  expect heard("111111....1111.1111.") == "....abcde..........."
  expect heard("111112222211112222") == "....abcd.mno......"
}

test "a switch takes effect at once, or when a page opens" {
  expect heard("11111111111111", switch_at: 11) == "....abcdefgGHI"
  expect heard("..2222222", switch_at: each(0..=6)) == "......MNO"
}

test "a switch during a flicker resumes at the matching sentence" {
  expect heard(each("11111111111.11", "11111111111211"), switch_at: 11) == "....abcdefgGHI"
}

test "a switch in the release time is heard until the page is dropped" {
  expect heard("11111111111.....", switch_at: 11) == "....abcdefgGHI.."
  expect heard("1111111111122222", switch_at: 14) == "....abcdefghij.M"
}

test "the working memory is tiny" {
  expect (try bytes.memory_size(Device(Tables(small_book().pages), timing))) <= 128
}
