// What a child should hear in each frame of a run, as README.md and NOTES.md tell it. This is only
// for claims. It goes a frame at a time, and knows nothing of cue tables, counters or bursts.
import ./book { Language, Page, Place }
import ./inputs
import ./script { Event }
import ./sensors { Reading, Timing }
import ./wav

// All that decides what's heard.
pub spec data Session { pages: List<Page>, rate: wav.Rate, timing: Timing, events: List<Event> }
  where pages.size <= 1 << 56

// A place in the story. `frames_played` counts from the start of the sentence.
pub spec data Bookmark { page: Size?, language: Language, sentence: Int, frames_played: Int }

pub spec fn Session.ms_of(self, frame: Int) -> Int { frame * 1000 / @rate }

pub spec fn Session.events_by(self, ms: Int) -> [Event] {
  @events.filter(event => event.at_ms <= ms)
}

pub spec fn Session.language_at(self, ms: Int) -> Language { inputs.language_after(@events_by(ms)) }

pub spec fn Session.reading_at(self, ms: Int) -> Reading {
  inputs.reading_after(@events_by(ms), @pages.size, ms)
}

// What the sensors show in each of the first `count` milliseconds.
pub spec fn Session.readings(self, count: Int) -> [Reading] {
  claim result.size == max(count, 0) and every ms, reading in result { reading == @reading_at(ms) }
  decreases max(count, 0)

  if count <= 0 { [] } else { @readings(count - 1) + [@reading_at(count - 1)] }
}

pub spec fn Session.page_at(self, ms: Int) -> Size? {
  sensors.open_page(@readings(ms + 1), @timing, ms + 1)
}

// Where the story has got to after some frames of output.
pub spec fn Session.bookmark(self, frames: Int) -> Bookmark {
  decreases max(frames, 0)

  if frames <= 0 {
    return Bookmark { page: none, language: :first, sentence: 0, frames_played: 0 }
  }

  @steer(@bookmark(frames - 1), @ms_of(frames - 1)).advance(@pages)
}

// Another page starts from its top, and another language from the start of the same sentence.
pub spec fn Session.steer(self, bookmark: Bookmark, ms: Int) -> Bookmark {
  page = @page_at(ms)
  language = @language_at(ms)
  if page != bookmark.page {
    return Bookmark { page, language, sentence: 0, frames_played: 0 }
  }

  if language != bookmark.language { return Bookmark { ..bookmark, language, frames_played: 0 } }
  bookmark
}

// Plays one frame, if the page has any left.
pub spec fn Bookmark.advance(self, pages: [Page]) -> Bookmark {
  if @is_finished(pages) { return self }
  if @frames_played < @length(pages) {
    return Bookmark { ..self, frames_played: @frames_played + 1 }
  }

  Bookmark { ..self, sentence: @sentence + 1, frames_played: 1 }
}

pub spec fn Bookmark.is_finished(self, pages: [Page]) -> Bool {
  @sentence + 1 >= @sentence_count(pages) and @frames_played >= @length(pages)
}

pub spec fn Bookmark.sentence_count(self, pages: [Page]) -> Int {
  if @page is some(page) and page < pages.size { pages[page].sentences.size } else { 0 }
}

// The length of the sentence in frames, or 0 if there's none.
pub spec fn Bookmark.length(self, pages: [Page]) -> Int {
  page = @page else return 0
  if not (0 <= @sentence < @sentence_count(pages)) { return 0 }
  pages[page].sentences[@sentence].recording(@language).frames
}

pub spec fn Session.is_silent(self, frame: Int) -> Bool {
  @steer(@bookmark(frame), @ms_of(frame)).is_finished(@pages)
}

// Whether a frame of the output is the one that's `offset` frames into the recording at `place`.
pub spec fn Session.plays(self, frame: Int, place: Place, offset: Int) -> Bool {
  not @is_silent(frame)
    and @bookmark(frame + 1) == Bookmark {
      page: place.page,
      language: place.language,
      sentence: place.sentence,
      frames_played: offset + 1,
    }
}

// Whether the script is over, the sensors have settled and the book has fallen silent.
pub spec fn Session.is_over(self, frame: Int) -> Bool {
  ms = @ms_of(frame)
  @is_silent(frame)
    and (every event in @events { event.at_ms <= ms })
    and ms >= inputs.steady_from(@events)
    and @page_at(ms) == @reading_at(ms)
}
