import bytes
import ./helpers { small_book }

const timing = Timing { settle_ms: 5, release_ms: 4, keep_ms: 0 }

// These are "Good", whose sound is bc, and "Ìjàpá", whose sound is HIJK. Both are on page 1.
const good = Spot { place: book.Place { page: 0, sentence: 0, language: :first }, word: 0 }
const tortoise = Spot { place: book.Place { page: 0, sentence: 1, language: :second }, word: 0 }

// Takes a page's number for each millisecond, or a dot for none, and returns the sound of each,
// with a dash for a pause.
fn heard(
  readings: Str,
  switch_at: Int? = none,
  touches: [(Int, Spot)] = [],
  keep_ms: u16 = 0,
) -> Text {
  source = small_book()
  tables = Tables(source.pages)
  var device = Device(tables, Timing { ..timing, keep_ms }, 2), sound = List<u8>()
  for ms, digit in readings.bytes {
    reading: Reading = if digit == '.' { none } else { Int(digit - '1') }
    has_switched = switch_at is some(at) and ms >= at
    device.poll(tables, reading, if has_switched { :second } else { :first })
    for (at, spot) in touches {
      if at == ms { _ = device.touch(tables, spot) }
    }

    sound.push(match device.play(tables, 1) {
      some(:sound(burst)) => source.sound[burst.address]
      some(:pause(_)) => '-'
      none => '.'
    })
  }

  sound.utf8_lossy()
}

// In milliseconds. It outlasts any of the readings that it's used with.
const long_keep = 99

// The sensors show page 1 throughout.
const still = "1".repeat(28)

// Turning pages

test "only the page that the child stops on is read" {
  expect heard("11112222.44444444") == ".............xyz."
}

test "the story carries on through a flicker" {
  expect heard("111111...12221.111") == "....abcdefghij...."
}

test "a page that's left goes quiet, and starts again if it's opened again" {
  expect heard("1111111....111111") == "....abcdef.....ab"
}

test "a page that was read earlier is silent when it's only flipped past" {
  expect heard("111111....1111.1111.") == "....abcde..........."
  expect heard("111112222211112222") == "....abcd.mno......"
}

// The language switch

test "a switch takes effect at once, or when a page opens" {
  expect heard("11111111111111", switch_at: 11) == "....abcdefgGHI"
  expect heard("..2222222", switch_at: each(0..=6)) == "......MNO"
}

test "a switch during a flicker resumes at the matching sentence" {
  expect heard(each("11111111111.11", "11111111111211"), switch_at: 11) == "....abcdefgGHI"
}

test "a switch in the release time is heard until the page is dropped" {
  expect heard("11111111111.....", switch_at: 11) == "....abcdefgGHI.."
  expect heard("1111111111122222", switch_at: 14) == "....abcdefghij.M"
}

// Touches

test "after a touched word and a pause, the story carries on from the word that was cut" {
  expect heard(still, touches: [(4, tortoise)]) == "....HIJK--abcdefghij........"
  expect heard(still, touches: [(7, tortoise)]) == "....abcHIJK--defghij........"
  expect heard(still, touches: [(8, tortoise)]) == "....abcdHIJK--defghij......."
  expect heard(still, touches: [(13, tortoise)]) == "....abcdefghiHIJK--ghij....."
}

test "once the page has ended, a touched word has no pause" {
  expect heard(still, touches: [(14, good)]) == "....abcdefghijbc............"
}

test "another touch starts its word at once, and the story keeps its place" {
  expect heard(still, touches: [(8, tortoise), (10, tortoise), (15, good)])
    == "....abcdHIHIJK-bc--defghij.."
}

test "a touch on a page that isn't open changes nothing" {
  expect heard(still, touches: [(3, good)]) == heard(still)
  expect heard("2222222", touches: [(5, good)]) == "....mno"
  expect heard("11111....11111", touches: [(8, good)]) == "....abcd.....a"
}

test "a switch ends a word or its pause, and goes to the story's own sentence" {
  expect heard(still, switch_at: 7, touches: [(6, tortoise)]) == "....abHABCDGHIJKL..........."
  expect heard(still, switch_at: 15, touches: [(12, good)]) == "....abcdefghbc-GHIJKL......."

  // The story is exactly between its sentences, and then it's sent back to the second's start.
  expect heard(still, switch_at: 11, touches: [(10, tortoise)]) == "....abcdefHABCDGHIJKL......."
  expect heard(still, switch_at: 12, touches: [(11, good)]) == "....abcdefgbGHIJKL.........."
}

test "a switch acts before a touch in the same millisecond" {
  expect heard(still, switch_at: 16, touches: [(16, good)]) == "....abcdefghij..bc--GHIJKL.."
}

test "a touched word lasts through a flicker, and is forgotten with its page" {
  expect heard("1111111..2111111", touches: [(8, tortoise)]) == "....abcdHIJK--de"
  expect heard("1111111....111111", touches: [(8, tortoise)]) == "....abcdHI.....ab"
  expect heard("111111111222222222", touches: [(11, tortoise)]) == "....abcdefgH.mno.."
}

// Coming straight back

test "a page that comes straight back carries on, from the start of a word that was cut" {
  expect heard("11111....11111111", keep_ms: 5) == "....abcd.....defg"
  expect heard("111111....11111111", keep_ms: 5) == "....abcde.....fghi"
  expect heard("1111111....11111111", keep_ms: 5) == "....abcdef.....ghij"
  expect heard("1111111111....11111111", keep_ms: 5) == "....abcdefghi.....ghij"
}

test "a place is kept for just as long as it's meant to be, counting from the latest drop" {
  expect heard("111111......111111", keep_ms: 7) == "....abcde.......fg"
  expect heard("111111.......111111", keep_ms: 7) == "....abcde........ab"
  expect heard("111111......11111......111111", keep_ms: 7) == "....abcde.......fghi.......gh"
  expect heard("111111{".".repeat(65_534)}111111", keep_ms: 65_535).ends_with(".fg")
  expect heard("111111{".".repeat(65_535)}111111", keep_ms: 65_535).ends_with(".ab")
}

test "a peek at another page keeps her place, unless that page settles" {
  expect heard("1111112222111111", keep_ms: long_keep) == "....abcde.....fg"
  expect heard("11111122222111111", keep_ms: long_keep) == "....abcde.mno..ab"
  expect heard("11111133333111111", keep_ms: long_keep) == "....abcde......ab"
}

test "a page whose place is kept is silent when it's only flipped past" {
  expect heard("111111....1111.1111.", keep_ms: long_keep) == "....abcde..........."
}

test "a page that had ended has nothing more to read" {
  expect heard("22222....2222222", keep_ms: long_keep) == "....mno........."
}

test "a drop ends a touched word or its pause, but keeps the story's own place" {
  expect heard("1111111....111111", touches: [(8, tortoise)], keep_ms: long_keep)
    == "....abcdHI.....de"
  expect heard("11111111....111111", touches: [(8, good)], keep_ms: long_keep)
    == "....abcdbc-.....de"
}

test "a touch is ignored until the page has settled again" {
  expect heard("111111....111111", touches: [(each(9..14), good)], keep_ms: long_keep)
    == "....abcde.....fg"
  expect heard("111111....1111111111", touches: [(14, good)], keep_ms: long_keep)
    == "....abcde.....bc--fg"
}

test "a switch while a place is kept goes to the matching sentence, even if the page had ended" {
  expect heard("111111111....111111", switch_at: each(12..=17), keep_ms: 5) == "....abcdefgh.....GH"
  expect heard("11111111111....111111", switch_at: each(14..=19), keep_ms: 5)
    == "....abcdefghij.....GH"
  expect heard("111111111.....111111", switch_at: each(12..=18), keep_ms: 5)
    == "....abcdefgh......AB"
}

// Memory

test "the working memory is tiny" {
  expect (try bytes.memory_size(Device(Tables(small_book().pages), timing, 2))) <= 208
}
