import csv
import ./cues { Tables }
import ./helpers { one_per_ms, parse_book, small_book, wav_file }
import ./script
import ./sensors { Timing }

// A gap between words, and then the start of "Ìjàpá", with silence before and after.
fn cut_off_word() -> Performance {
  place = book.Place { page: 0, sentence: 1, language: :second }
  gap = Passage { at: 5000, burst: Burst { place, address: 14, frames: 1, lit_word: none } }
  word = Passage { at: 5001, burst: Burst { place, address: 15, frames: 2, lit_word: 0 } }
  Performance { passages: [gap, word], frames: 5005 }
}

test "the sound has silence wherever nothing plays" {
  var file = List<u8>()
  _ = write_sound(small_book(), cut_off_word(), piece => file.extend(piece))
  expect file == wav_file(one_per_ms, concat([List.filled(5000, u8(128)), "GHI", [128, 128]]))
}

test "a frame is written whole, with the right silence, in every format" {
  format = wav.Format { rate: 8000, channels: each(1, 2, 6), depth: each(1, 2, 3, 4) }
  size = format.channels * format.depth
  sound = List.filled_by(31 * size, i => u8(i % 100 + 1))
  var file = List<u8>()
  _ = write_sound(
    Book { ..small_book(), format, sound },
    cut_off_word(),
    piece => file.extend(piece),
  )

  quiet: u8 = if format.depth == 1 { 128 } else { 0 }
  played = sound[14 * size..17 * size]
  expect file == wav_file(format, concat([
    List.filled(5000 * size, quiet),
    played,
    List.filled(2 * size, quiet),
  ]))
}

test "the timeline has only the words, counted from 1" {
  var file = List<u8>()
  write_timeline(small_book(), cut_off_word(), piece => file.extend(piece))
  expect file.utf8_lossy() == timeline_heading + "5001\t5003\t5001\t5003\t1\t2\t1\tYoruba\tÌjàpá\n"
}

test "a word at the very end of the longest WAV file has its row" {
  place = book.Place { page: 3, sentence: 0, language: :first }
  last = Passage { at: 4_294_967_255, burst: Burst { place, address: 26, frames: 3, lit_word: 0 } }
  var file = List<u8>()
  write_timeline(
    small_book(),
    Performance { passages: [last], frames: last.end() },
    piece => file.extend(piece),
  )
  expect file.utf8_lossy().lines()[1].replace("\t", " ")
    == "4294967255 4294967258 4294967255 4294967258 4 1 1 English End"
}

// What a reader of tables might take for something other than text.
const marks: List<Text> = [`"`, "'", ",", ";", `\`, "“", "\u{feff}", "\u{301}", "#", "a", "ṣ"]

type Mark = Int where 0 <= it < 11
type Marks = List<Mark> where 1 <= it.size <= 4
type Phrase = List<Marks> where 1 <= it.size <= 2

fn spelling(word: Marks) -> Text { word.map(mark => marks[mark]).join("") }

test "an ordinary reader gets a row for each lit word, spelled as it is in the book" (
  name: Marks,
  phrases: List<Phrase>,
) {
  language = spelling(name)
  var text = "languages {language} Igbo\npage 1\nsentence\nsample {language} a\n"
  var expected = List<List<Text>>()
  for index, phrase in phrases {
    word = phrase.map(spelling).join(" ")
    text.add("{index} {index + 1} {word}\n")
    (on, off) = ("{399 + index}", "{400 + index}")
    expected.push([on, off, on, off, "1", "1", "{index + 1}", language, word])
  }

  sample = wav_file(one_per_ms, List.filled(phrases.size + 1, u8('a')))
  source = parse_book("{text}sample Igbo a", _ => copy sample)
  timing = Timing { settle_ms: 400, release_ms: 50, keep_ms: 3000 }
  events = script.parse("0 turn 1", source)
  performance = simulation.run(Tables(source.pages), source.format, timing, 0, events)

  var file = List<u8>()
  write_timeline(source, performance, piece => file.extend(piece))
  expect csv.rows(file.utf8_lossy(), '\t')[1..] == expected
}
