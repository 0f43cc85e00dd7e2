import ./helpers { one_per_ms, parse_book, small_book, small_book_text, wav_file }
import ./script

const stereo = wav.Format { rate: 22_050, channels: 2, depth: 2 }

fn sample_file(name: Str) -> List<u8> {
  match name {
    "song.mp3" => copy "ID3".bytes
    "empty" => wav_file(one_per_ms, [])
    "in stereo" | "also in stereo" => wav_file(stereo, [u8(0); 400])
    else => wav_file(one_per_ms, name)
  }
}

fn mistake_in(text: Str) -> Text {
  _ = parse_book(text, sample_file) catch e { return "{e.line_number}: {e.message}" }
  "none"
}

fn mistake_after(part: Str, replacement: Str) -> Text {
  mistake_in(small_book_text.replace(part, replacement))
}

test "a book's pages, sound and words are read" {
  read_book = small_book()
  expect read_book.languages == Languages { first: "English", second: "Yoruba" }
  expect read_book.pages.map(page => page.sentences.size) == [2, 1, 0, 1]
  expect read_book.sound == "abcdefABCDghijGHIJKLmnoMNOxyzXY".bytes
  recording = read_book.pages[0].sentences[1].second
  expect recording.address == 14 and recording.frames == 6
  expect recording.words == [Word { text: "Ìjàpá", start: 1, end: 5 }]
}

test "a refrain's sound is stored once, and has its own words each time" {
  refrain = parse_book(small_book_text.replace("xyz", "mno"), sample_file)
  expect refrain.sound.ends_with("mnoMNOXY")
  expect refrain.pages[3].sentences[0].first.address == 20
  expect refrain.pages[3].sentences[0].first.words == [Word { text: "End", start: 0, end: 3 }]
}

test "positions are in frames, and a sample needs no words" {
  text = "languages a b\npage 1\nsentence\nsample a in stereo\nsample b also in stereo\n1 4 Gbam!"
  recording = parse_book(text, sample_file).pages[0].sentences[0].second
  expect recording.address == 100 and recording.frames == 100
  expect recording.words == [Word { text: "Gbam!", start: 23, end: 89 }]
}

test "a word processor's line separator doesn't join two words" {
  pasted = parse_book(small_book_text.replace("Good\n", "Good\u{2028}"), sample_file)
  expect pasted.pages[0].sentences[0].first.words.map(word => word.text) == ["Good", "morning"]
}

// Each sample has bytes of its own, and all have the same name in different folders.
fn numbered_sound(number: Int) -> List<u8> {
  frames = if number == 0 { 70_000 } else { 300 + number }
  List.filled_by(frames, frame => u8((frame + number) % 251))
}

// A recording's sample and its words, which are spread over the whole of it.
fn numbered_recording(index: Int) -> (Int, List<Word>) {
  number = index % 50
  count = if index % 100 == 0 { 300 } else { index % 12 }
  step = numbered_sound(number).size / max(count, 1)
  (
    number,
    List.filled_by(count, i => Word {
      text: "ọ̀rọ̀ {index} {i}",
      start: i * step,
      end: (i + 1) * step - i % 2,
    }),
  )
}

test "a large book, with refrains and a sample of over a minute, is read just as it was written" {
  sentence_counts = [300, 0, 1, 20]
  var text = "languages a b\n", index = 0
  for page, count in sentence_counts {
    text.add("page {page + 1}\n")
    for _ in 0..count {
      text.add("sentence\n")
      for language in ["a", "b"] {
        (number, words) = numbered_recording(index)
        text.add("sample {language} {if number == 0 { "" } else { "{number}/" }}take.wav\n")
        for word in words { text.add("{word.start} {word.end} {word.text}\n") }
        index += 1
      }
    }
  }

  large =
    parse_book(text, name => wav_file(one_per_ms, numbered_sound(name.cut('/').0.to_int() else 0)))
  expect large.pages.map(page => page.sentences.size) == [300, 0, 1, 20]
  expect large.sound.size == List.filled_by(50, number => numbered_sound(number).size).sum()
  recordings =
    large.pages.flat_map(page => page.sentences.flat_map(both => [both.first, both.second]))
  for i, recording in recordings {
    (number, words) = numbered_recording(i)
    expect recording.words == words
    expect large.sound[recording.address..][..recording.frames] == numbered_sound(number)
  }
}

test "samples that differ in any part of their format are refused" {
  other = each(
    wav.Format { ..stereo, rate: 44_100 },
    wav.Format { ..stereo, channels: 1 },
    wav.Format { ..stereo, depth: 1 },
    wav.Format { ..stereo, channels: 1, depth: 4 },
  )
  text = "languages a b\npage 1\nsentence\nsample a x\nsample b y"
  expect parse_book(
    text,
    name => wav_file(if name == "x" { stereo } else { other }, "abcd"),
  ) fails Mistake { line_number: 5, .. }
}

test "mistakes in a book's outline" {
  expect mistake_in("") == "1: the book is empty"
  expect mistake_in(each("page 1", "languages a", "languages a a", "languages a b\u{1b}"))
    == `1: expected "languages" and two different names`
  expect mistake_in("languages a b c") == `1: didn't expect "c"`
  expect mistake_in("languages a b\npage 1") == "1: the book has no sentences"
  expect mistake_after("page 2", "page 3") == "15: expected page 2"
  expect mistake_after("page 2", "pgae 2")
    == `15: expected a page, or a sentence on one, and not "pgae 2"`
}

// Each of these is Ọ̀yọ́, with its marks joined or apart, and in either order.
const oyo: List<Text> = [
  "\u{1ecc}\u{300}y\u{1ecd}\u{301}",
  "\u{d2}\u{323}y\u{f3}\u{323}",
  "O\u{323}\u{300}yo\u{323}\u{301}",
  "O\u{300}\u{323}yo\u{301}\u{323}",
]

test "a language's name is the same wherever it's used, however its marks were typed" {
  (declared, used) = (oyo[each(0..4)], oyo[each(0..4)])
  other = each("Oyo", "Ọyọ", "Ọ́yọ̀", "ọ̀yọ́")  // Marks and case still count.
  for (names, samples, language) in [
    ("{declared} {other}", "sample {used} x\nsample {other} y", book.Language.first),
    ("{other} {declared}", "sample {other} x\nsample {used} y", book.Language.second),
  ] {
    source = parse_book("languages {names}\npage 1\nsentence\n{samples}", sample_file)
    expect source.languages.name(language) == declared
    expect script.parse("0 language {used}", source)[0].action == :choose(language)
  }

  expect mistake_in("languages {declared} {used}")
    == `1: expected "languages" and two different names`
}

test "the samples' names are found, even among mistakes" {
  text =
    "oops\nsample a x\n# sample a y\n0 5 sample a y\nsample\n\tsample c  in stereo \nsample b x"
  expect sample_names(text) == Set.of(["x", "in stereo"])
}

test "every sentence needs its match" {
  expect mistake_after("sample Yoruba MNO", "sentence") == `19: expected "sample Yoruba" and a file`
  expect mistake_after("Yoruba MNO", each("English MNO", "Yoruba"))
    == `19: expected "sample Yoruba" and a file`
  expect mistake_in("languages a b\npage 1\nsentence\nsample a x")
    == "3: the sentence has no b sample"
}

test "mistakes in a sample" {
  expect mistake_after("mno", "song.mp3") == "17: song.mp3 isn't a WAV file"
  expect mistake_after("mno", "empty") == "17: empty has no sound in it"
  expect mistake_after("mno", "in stereo")
    .starts_with("17: in stereo is 22050 Hz, 16 bits, 2 channels, but")
}

test "mistakes in a word's timing" {
  expect mistake_after("3 5 m", "2 5 m") == "6: the word starts before the one above it ends"
  expect mistake_after("3 5 m", each("3 3 m", "5 3 m")) == "6: the word has to end after it starts"
  expect mistake_after("3 5 m", each("3 7 m", "3 9999999999999999 m"))
    == "6: the word ends after its sample, which lasts 6 ms"
  expect mistake_after("3 5 m", "3 m") == "6: expected a time in whole milliseconds"
  expect mistake_after("morning", "") == "6: expected a word after its times"
  expect mistake_after("morning", "a\tb") == "6: the word has a tab or a control character in it"
}

// Changes one byte of the small book, or cuts it short there.
fn damaged_book(position: u16, byte: u8?) -> Text {
  var text = copy small_book_text.bytes
  index = Int(position) % text.size
  if byte is some(new_byte) { text[index] = new_byte } else { text.truncate(index) }
  text.utf8_lossy()
}

test "a damaged book is read or refused, without a panic" (position: u16, byte: u8?) {
  _ = mistake_in(damaged_book(position, byte))
}

test "every sample that a damaged book loads is among its samples' names" (
  position: u16,
  byte: u8?,
) {
  text = damaged_book(position, byte)
  var loaded = Set<Text>()
  _ = parse_book(text, name => {
    loaded.add(name)
    sample_file(name)
  }) catch _ {}

  expect sample_names(text).has_all(loaded)
}
