// A book as the editor supplied it. The claims about narration are all stated in these terms.
// Pages, sentences and words are counted from 0, and all positions are in frames of sound.
import unicode
import ./wav

pub type Language = first | second

// The word is heard from frame `start` of its recording, up to but not including `end`.
pub data Word { text: Text, start: Size, end: Size } where start < end

// One sentence in one language. Its frames are at `address` in the book's sound.
pub type Recording {
  pub readonly address: Size,
  pub readonly frames: Size,
  pub readonly words: List<Word> = [],
} where frames > 0 and Size.of(address + frames) is not none
  claim every word in @words { word.end <= @frames }

  // Words are in order, and no two are heard at once.
  claim every j in 0..@words.size {
    every i in 0..j { @words[i].end <= @words[j].start }
  }

pub data Sentence { first: Recording, second: Recording }

// A page with no sentences is just a picture.
pub data Page { sentences: List<Sentence> }

pub data Languages { first: Text, second: Text }
pub data Book { languages: Languages, pages: List<Page>, format: wav.Format, sound: List<u8> }

// Names one recording.
pub data Place { page: Size, sentence: Size, language: Language }

// Names one word, in one language.
pub data Spot { place: Place, word: Size }

pub type Misplaced = overlaps | past_the_end

pub fn Recording.new(address: Size, frames: Size) -> Recording {
  require frames > 0 and Size.of(address + frames) is not none

  Recording { address, frames }
}

pub fn Recording.add(edit self, take word: Word) fails Misplaced {
  if @words.last() is some(last) and word.start < last.end { fail :overlaps }
  if word.end > @frames { fail :past_the_end }
  @words.push(word)
}

// Where a recording carries on if it's cut just before a frame. A word that's cut is said again.
pub spec fn Recording.resume_frame(self, cut: Int) -> Int {
  claim every word in @words {
    if word.start < cut < word.end { result == word.start }
  }

  claim result == cut or any word in @words { result == word.start and word.start < cut < word.end }

  if @words.first_where(word => word.start < cut < word.end) is some(word) {
    word.start
  } else {
    cut
  }
}

pub fn Sentence.recording(self, language: Language) -> read Recording {
  match language {
    :first => @first
    :second => @second
  }
}

pub spec fn has_place(pages: [Page], place: Place) -> Bool {
  place.page < pages.size and place.sentence < pages[place.page].sentences.size
}

pub spec fn recording_at(pages: [Page], place: Place) -> Recording {
  require has_place(pages, place)

  pages[place.page].sentences[place.sentence].recording(place.language)
}

pub spec fn has_spot(pages: [Page], spot: Spot) -> Bool {
  has_place(pages, spot.place) and spot.word < recording_at(pages, spot.place).words.size
}

pub spec fn word_at(pages: [Page], spot: Spot) -> Word {
  require has_spot(pages, spot)

  recording_at(pages, spot.place).words[spot.word]
}

pub fn Languages.name(self, language: Language) -> Str {
  match language {
    :first => @first
    :second => @second
  }
}

pub fn Languages.find(self, name: Str) -> Language? {
  if is_same_name(name, @first) { return :first }
  if is_same_name(name, @second) { :second } else { none }
}

// Keyboards differ on whether a letter and its marks are one character or several.
pub fn is_same_name(a: Str, b: Str) -> Bool { unicode.nfc(a) == unicode.nfc(b) }

test "words may touch each other and the end, but not cross them" {
  var recording = Recording(0, 10)
  recording.add(Word { text: "a", start: 2, end: 5 })
  expect recording.add(Word { text: "b", start: each(0, 4), end: 6 }) fails :overlaps
  expect recording.add(Word { text: "b", start: 5, end: 11 }) fails :past_the_end
  recording.add(Word { text: "b", start: 5, end: 10 })
  expect recording.words.size == 2
}
