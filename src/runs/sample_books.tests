// The books that whole runs are tested on, and ways to spell out the sound that they should give.
import /src/helpers { one_per_ms, small_book_text, wav_file }
import /src/wav

// What's in a book's folder.
pub data BookFiles { text: Text, samples: List<(Text, List<u8>)> }

pub fn BookFiles.replace(self, part: Str, replacement: Str) -> BookFiles {
  BookFiles { ..self, text: @text.replace(part, replacement) }
}

// The book in helpers.tests, whose samples are their own names at one letter a millisecond.
pub fn small_book_files() -> BookFiles {
  names = "abcdef ABCD ghij GHIJKL mno MNO xyz XY".words()
  BookFiles {
    text: small_book_text,
    samples: names.map(name => (copy name, wav_file(one_per_ms, name))),
  }
}

// For the small book. She flips past page 2, stops on page 1 and switches in its second sentence.
pub const flip_and_switch = "0 turn 2\n399 turn 1\n805 language Yoruba"

// A WAV file in the small book's format.
pub fn after_silence(ms: Size, sound: [u8]) -> List<u8> {
  wav_file(one_per_ms, concat([List.filled(ms, u8(128)), sound]))
}

// The books below are at 8000 Hz. Each sample is one letter, over and over.
const eight_per_ms = wav.Format { rate: 8000, channels: 1, depth: 1 }

// Takes a letter and a length in milliseconds for each stretch of sound, where a dot is silence.
pub fn tones(stretches: [(u8, Int)]) -> List<u8> {
  var sound = List<u8>()
  for (tone, ms) in stretches {
    sound.grow_by(8 * ms, if tone == '.' { 128 } else { tone })
  }

  wav_file(eight_per_ms, sound)
}

// Takes the length in milliseconds of each sample, which are named A, B and so on after their
// tones.
pub fn book_of_tones(text: Str, lengths: [Int]) -> BookFiles {
  var samples = List<(Text, List<u8>)>()
  for index, ms in lengths {
    tone = "ABCDEF".bytes[index]
    samples.push(("{Char(tone)}", tones([(tone, ms)])))
  }

  BookFiles { text, samples }
}

const three_pages_text = """
  languages English Yoruba
  page 1
    sentence
      sample English A
        0 16 This
        20 36 is
        40 56 Tortoise.
      sample Yoruba B
        0 26 Ìjàpá
        30 56 nìyí.
  page 2
    sentence
      sample English C
        0 16 He
        16 32 ate.
      sample Yoruba D
        0 16 Ó
        16 32 jẹun.
  page 3
    sentence
      sample English E
        0 16 He
        16 32 slept.
      sample Yoruba F
        0 16 Ó
        16 32 sùn.
  """

pub fn three_pages() -> BookFiles { book_of_tones(three_pages_text, [64, 64, 32, 32, 32, 32]) }

// In each of these, page 2 only ever shows in a flicker's swings.
pub const flip_onward = "0 turn 1\n100 turn 2 flicker 20\n119 turn 3"
pub const flip_back = "0 turn 1\n10 turn 2 flicker 20\n29 turn 1"

const hungry_tortoise_text = """
  languages English Yoruba
  page 1
    sentence
      sample English A
        20 80 This
        100 160 is
        180 300 Tortoise.
      sample Yoruba B
        20 120 Ìjàpá
        140 240 nìyí.
    sentence
      sample English C
        0 60 He
        80 140 is
        160 300 hungry.
      sample Yoruba D
        20 100 Ebi
        120 160 ń
        180 240 pa
        250 300 á.
  page 2
    sentence
      sample English E
        20 100 Buy
        120 240 yams.
      sample Yoruba F
        20 80 Ra
        100 200 iṣu.
  page 3
  """

pub fn hungry_tortoise() -> BookFiles {
  book_of_tones(hungry_tortoise_text, [352, 256, 352, 352, 256, 224])
}

const first_sentence = """
  languages English Yoruba
  page 1
  sentence
  sample English A
  100 300 This
  350 600 is
  sample Yoruba B
  50 500 Ìjàpá

  """

const second_sentence = """
  sentence
  sample English C
  40 480 Tortoise.
  sample Yoruba D
  60 300 Ebi
  340 650 ń
  """

// What's lit if the English is read after the default settling time.
pub const first_sentence_rows: List<Text> = [
  "499|699|3992|5592|1|1|1|English|This",
  "749|999|5992|7992|1|1|2|English|is",
]

pub fn one_sentence() -> BookFiles { book_of_tones(first_sentence, [640, 576]) }

pub fn two_sentences() -> BookFiles {
  book_of_tones(first_sentence + second_sentence, [640, 576, 512, 704])
}
