// The cue tables: all that the device knows about a book, apart from its sound.
//
//   for each page                      its first sentence
//   for each sentence, in a language   its sound's address and length, and its first word
//   for each word, in a language       its start within that sound, and its length
//
// Each is a bit-packed column. A page or a sentence ends where the next begins, so the columns of
// firsts have one more entry. The device reads entries where they lie, and never unpacks a table.
import ./book { Language, Page, Place, Recording, has_place, recording_at }
import ./packed { Column }

pub data Clip { address: Size, frames: Size }
pub data Cue { start: Size, end: Size }

pub type Tables {
  first_sentences: Column,
  first: Track,
  second: Track,
  pub readonly pages: ProofOnly<List<Page>>,
}
  claim @first_sentences.size == @pages.size + 1
  claim every p, page in @pages {
    @first_sentences.numbers[p + 1] == @first_sentences.numbers[p] + page.sentences.size
  }
  claim every p, page in @pages {
    every s, sentence in page.sentences {
      @first.recordings.get(@first_sentences.numbers[p] + s) == sentence.first
        and @second.recordings.get(@first_sentences.numbers[p] + s) == sentence.second
    }
  }

// The columns for one language, whose sentences are numbered through the whole book.
type Track {
  addresses: Column,
  lengths: Column,
  first_words: Column,
  word_starts: Column,
  word_lengths: Column,
  recordings: ProofOnly<List<Recording>>,
}
  claim @first_words.size == @recordings.size + 1
  claim every r, recording in @recordings {
    @addresses.numbers.get(r) == recording.address
      and @lengths.numbers.get(r) == recording.frames
      and @first_words.numbers[r + 1] == @first_words.numbers[r] + recording.words.size
  }
  claim every r, recording in @recordings {
    every w, word in recording.words {
      @word_starts.numbers.get(@first_words.numbers[r] + w) == word.start
        and @word_lengths.numbers.get(@first_words.numbers[r] + w) == word.end - word.start
    }
  }

pub fn Tables.new(pages: [Page]) -> Tables {
  claim result.pages == pages

  (firsts, sentences) = flatten(pages.map(page => page.sentences))
  Tables {
    first_sentences: Column(firsts),
    first: Track(sentences.map(sentence => sentence.first)),
    second: Track(sentences.map(sentence => sentence.second)),
    pages: proof_only(pages),
  }
}

fn Track.new(recordings: [Recording]) -> Track {
  claim result.recordings == recordings

  (firsts, words) = flatten(recordings.map(recording => recording.words))
  Track {
    addresses: Column(recordings.map(recording => recording.address)),
    lengths: Column(recordings.map(recording => recording.frames)),
    first_words: Column(firsts),
    word_starts: Column(words.map(word => word.start)),
    word_lengths: Column(words.map(word => word.end - word.start)),
    recordings: proof_only(recordings),
  }
}

// Lays groups end to end. Returns where each one starts, and where the last ends, and their items.
fn flatten<T: Copy + Equal>(groups: [List<T>]) -> (List<Size>, List<T>) {
  claim result.0.size == groups.size + 1
  claim every g, group in groups { result.0[g + 1] == result.0[g] + group.size }
  claim every g, group in groups {
    every i, item in group { result.1.get(result.0[g] + i) == item }
  }

  var firsts: List<Size> = [0], items = List<T>()
  for group in groups {
    items.extend(group)
    firsts.push(items.size)
  }

  (firsts, items)
}

pub fn Tables.page_count(self) -> Size {
  claim result == @pages.size

  @first_sentences.size - 1
}

pub fn Tables.sentence_count(self, page: Size) -> Size {
  proved require page < @pages.size
  claim result == @pages[page].sentences.size

  @first_sentences.get(page + 1) - @first_sentences.get(page)
}

pub fn Tables.clip(self, place: Place) -> Clip {
  proved require has_place(@pages, place)
  claim result.address == recording_at(@pages, place).address
  claim result.frames == recording_at(@pages, place).frames

  track = @track(place.language)
  row = @row(place)
  Clip { address: track.addresses.get(row), frames: track.lengths.get(row) }
}

// Returns none once the recording has no more words. It's inline since every burst needs it.
pub inline fn Tables.cue(self, place: Place, word: Size) -> Cue? {
  proved require has_place(@pages, place)
  spec words = recording_at(@pages, place).words
  claim (result is none) == (word >= words.size)
  claim if result is some(cue) {
    cue.start == words[word].start and cue.end == words[word].end
  }

  track = @track(place.language)
  row = @row(place)
  index = track.first_words.get(row) + word
  if index >= track.first_words.get(row + 1) { return none }
  start = track.word_starts.get(index)
  Cue { start, end: start + track.word_lengths.get(index) }
}

pub fn Tables.byte_size(self) -> Int {
  @first_sentences.byte_size() + @first.byte_size() + @second.byte_size()
}

fn Tables.row(self, place: Place) -> Int {
  proved require has_place(@pages, place)

  @first_sentences.get(place.page) + place.sentence
}

fn Tables.track(self, language: Language) -> read Track {
  match language {
    :first => @first
    :second => @second
  }
}

fn Track.byte_size(self) -> Int {
  sentences = @addresses.byte_size() + @lengths.byte_size() + @first_words.byte_size()
  sentences + @word_starts.byte_size() + @word_lengths.byte_size()
}
