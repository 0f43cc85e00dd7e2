import ./book
import ./manuscript
import ./wav { Format }

// In this format a frame is one byte, and lasts a millisecond.
pub const one_per_ms = Format { rate: 1000, channels: 1, depth: 1 }

pub fn wav_file(format: Format, sound: [u8]) -> List<u8> {
  frames = sound.size / format.frame_size()
  concat([format.header(frames), sound, format.padding(frames)])
}

// Each sample's sound is its own name, with a letter for each millisecond, so a test can read what
// was played. English is in lower case, and Yoruba in capitals.
pub const small_book_text = """
  languages English Yoruba
  page 1
    sentence
      sample English abcdef
        1 3 Good
        3 5 morning
      sample Yoruba ABCD
        0 1 Ẹ
        2 4 káàárọ̀
    sentence
      sample English ghij
        0 4 Tortoise
      sample Yoruba GHIJKL
        1 5 Ìjàpá
  page 2
    sentence
      sample English mno
        0 2 Yam
      sample Yoruba MNO
        1 3 Iṣu
  page 3
  page 4
    sentence
      sample English xyz
        0 3 End
      sample Yoruba XY
        0 2 Òpin
  """

// Reads a book whose samples each have just one name.
pub fn parse_book(text: Str, contents_of: fn(Str) -> List<u8>) -> book.Book {
  manuscript.parse(text, name => manuscript.SampleFile {
    real_name: name,
    contents: contents_of(name),
  })
}

pub fn small_book() -> book.Book {
  parse_book(small_book_text, name => wav_file(one_per_ms, name))
}
