import ./helpers { small_book }

test "the tables give back the whole book" {
  pages = small_book().pages
  tables = Tables(pages)
  language = each(Language.all)
  for page in 0..pages.size {
    expect tables.sentence_count(page) == pages[page].sentences.size
    for sentence, both in pages[page].sentences {
      place = Place { page, sentence, language }
      recording = both.recording(language)
      expect tables.clip(place) == Clip { address: recording.address, frames: recording.frames }
      for i, word in recording.words {
        expect tables.cue(place, i) == Cue { start: word.start, end: word.end }
      }

      expect tables.cue(place, recording.words.size) is none
    }
  }
}

test "a picture book of 32 pages takes under five bytes for each word" {
  // A sentence is four seconds long at 16 kHz, and has eight words.
  var pages = List<Page>()
  for page in 0..32 {
    var recording = Recording(page * 6 * 64_000, 64_000)
    for i in 0..8 {
      recording.add(book.Word { text: "word", start: i * 8000, end: i * 8000 + 7000 })
    }

    pages.push(Page {
      sentences: List.filled(3, book.Sentence { first: recording, second: recording }),
    })
  }

  expect Tables(pages).byte_size() < 5 * (32 * 3 * 2 * 8)
}
