// What a child should hear in each frame of a run, as README.md and NOTES.md tell it. This is only
// for claims. It goes a frame at a time, and knows nothing of cue tables, counters or bursts.
import ./aside { Pause }
import ./book { Language, Page, Place, Spot, has_spot, word_at }
import ./inputs
import ./script { Event, Touch }
import ./sensors { Reading, Timing }
import ./wav

// All that decides what's heard.
pub spec data Session {
  pages: List<Page>,
  rate: wav.Rate,
  timing: Timing,
  pause_ms: Pause,
  events: List<Event>,
} where pages.size <= 1 << 56

// A place in the story. `frames_played` counts from the start of the sentence.
pub spec data Bookmark { page: Size?, language: Language, sentence: Int, frames_played: Int }

// A touch that counted, and the frame of the output at which its word began.
pub spec data Interruption { spot: Spot, start: Int }

pub spec fn Session.ms_of(self, frame: Int) -> Int { frame * 1000 / @rate }

pub spec fn Session.events_by(self, ms: Int) -> [Event] {
  @events.filter(event => event.at_ms <= ms)
}

pub spec fn Session.language_at(self, ms: Int) -> Language { inputs.language_after(@events_by(ms)) }

pub spec fn Session.reading_at(self, ms: Int) -> Reading {
  inputs.reading_after(@events_by(ms), @pages.size, ms)
}

// What the sensors show in each of the first `count` milliseconds.
pub spec fn Session.readings(self, count: Int) -> [Reading] {
  claim result.size == max(count, 0) and every ms, reading in result { reading == @reading_at(ms) }
  decreases max(count, 0)

  if count <= 0 { [] } else { @readings(count - 1) + [@reading_at(count - 1)] }
}

pub spec fn Session.page_at(self, ms: Int) -> Size? {
  sensors.open_page(@readings(ms + 1), @timing, ms + 1)
}

// For how many milliseconds no page has been open, up to and including this one.
pub spec fn Session.closed_for(self, ms: Int) -> Int {
  claim result >= 0
  decreases max(ms + 1, 0)

  if ms < 0 or @page_at(ms) is not none { 0 } else { @closed_for(ms - 1) + 1 }
}

// The page that the story is on. It's the open one, or else the last, while its place is kept.
pub spec fn Session.story_page(self, ms: Int) -> Size? {
  claim if @page_at(ms) is not none { result == @page_at(ms) }
  decreases max(ms + 1, 0)

  if 0 <= ms and 0 < @closed_for(ms) <= @timing.keep_ms {
    @story_page(ms - 1)
  } else {
    @page_at(ms)
  }
}

// Whether this is the first frame after a page has been dropped.
pub spec fn Session.is_drop(self, frame: Int) -> Bool {
  frame > 0 and @page_at(@ms_of(frame)) is none and @page_at(@ms_of(frame - 1)) is not none
}

pub spec fn Session.touch_at(self, ms: Int) -> Spot? { inputs.touch_after(@events_by(ms), ms) }

// The touches of the first `count` milliseconds whose pages weren't open.
pub spec fn Session.ignored(self, count: Int) -> [Touch] {
  decreases max(count, 0)

  at_ms = Size.of(count - 1) else return []
  if @touch_at(at_ms) is some(spot) and @page_at(at_ms) != spot.place.page {
    return @ignored(at_ms) + [Touch { at_ms, spot }]
  }

  @ignored(at_ms)
}

// A touch counts if its page is open, and acts on the first frame of its millisecond.
pub spec fn Session.counted_touch(self, frame: Int) -> Spot? {
  ms = @ms_of(frame)
  if frame > 0 and @ms_of(frame - 1) == ms { return none }
  spot = try @touch_at(ms)
  if @page_at(ms) == spot.place.page { spot } else { none }
}

// The latest touch to count, unless the page or the switch has changed since.
pub spec fn Session.interruption(self, frame: Int) -> Interruption? {
  claim if result is some(touch) {
    0 <= touch.start <= frame
      and @counted_touch(touch.start) == touch.spot
      and every since in touch.start..=frame { @page_at(@ms_of(since)) == touch.spot.place.page }
  }

  decreases max(frame + 1, 0)

  if frame < 0 { return none }
  if @counted_touch(frame) is some(spot) { return Interruption { spot, start: frame } }
  (before, ms) = (@ms_of(frame - 1), @ms_of(frame))
  if @page_at(ms) != @page_at(before) or @language_at(ms) != @language_at(before) { return none }
  @interruption(frame - 1)
}

// The frame at which a touched word ends, if nothing cuts it off.
pub spec fn Session.word_end(self, touch: Interruption) -> Int {
  if not has_spot(@pages, touch.spot) { return touch.start }
  word = word_at(@pages, touch.spot)
  touch.start + word.end - word.start
}

pub spec fn Session.pause_frames(self) -> Int { (@pause_ms * @rate + 999) / 1000 }

// Whether the story has to wait, for its page to come back or for a touched word or its pause.
pub spec fn Session.is_held(self, frame: Int) -> Bool {
  if @page_at(@ms_of(frame)) is none { return true }
  @interruption(frame) is some(touch) and frame < @word_end(touch) + @pause_frames()
}

// Where the story has got to after some frames of output.
pub spec fn Session.bookmark(self, frames: Int) -> Bookmark {
  claim if frames > 0 {
    result.page == @story_page(@ms_of(frames - 1))
      and result.language == @language_at(@ms_of(frames - 1))
  }

  decreases max(frames, 0)

  if frames <= 0 {
    return Bookmark { page: none, language: :first, sentence: 0, frames_played: 0 }
  }

  next = @react(@bookmark(frames - 1), frames - 1)
  if @is_held(frames - 1) { next } else { next.advance(@pages) }
}

// Where the story is as a frame begins, once the child has had her say.
pub spec fn Session.place_at(self, frame: Int) -> Bookmark { @react(@bookmark(frame), frame) }

// The sensors and the switch act first, and then a touch. A touch or a drop may cut a word.
pub spec fn Session.react(self, bookmark: Bookmark, frame: Int) -> Bookmark {
  steered = @steer(bookmark, @ms_of(frame))
  if @counted_touch(frame) is not none or @is_drop(frame) {
    steered.back_up(@pages)
  } else {
    steered
  }
}

// Another page starts from its top, and another language from the start of the same sentence.
pub spec fn Session.steer(self, bookmark: Bookmark, ms: Int) -> Bookmark {
  page = @story_page(ms)
  language = @language_at(ms)
  if page != bookmark.page {
    return Bookmark { page, language, sentence: 0, frames_played: 0 }
  }

  if language != bookmark.language { return Bookmark { ..bookmark, language, frames_played: 0 } }
  bookmark
}

// Goes back to the start of a word that's only partly heard.
pub spec fn Bookmark.back_up(self, pages: [Page]) -> Bookmark {
  page = @page else return self
  if not (0 <= @sentence < @sentence_count(pages)) { return self }
  recording = pages[page].sentences[@sentence].recording(@language)
  Bookmark { ..self, frames_played: recording.resume_frame(@frames_played) }
}

// Plays one frame, if the page has any left.
pub spec fn Bookmark.advance(self, pages: [Page]) -> Bookmark {
  if @is_finished(pages) { return self }
  if @frames_played < @length(pages) {
    return Bookmark { ..self, frames_played: @frames_played + 1 }
  }

  Bookmark { ..self, sentence: @sentence + 1, frames_played: 1 }
}

pub spec fn Bookmark.is_finished(self, pages: [Page]) -> Bool {
  @sentence + 1 >= @sentence_count(pages) and @frames_played >= @length(pages)
}

pub spec fn Bookmark.sentence_count(self, pages: [Page]) -> Int {
  if @page is some(page) and page < pages.size { pages[page].sentences.size } else { 0 }
}

// The length of the sentence in frames, or 0 if there's none.
pub spec fn Bookmark.length(self, pages: [Page]) -> Int {
  page = @page else return 0
  if not (0 <= @sentence < @sentence_count(pages)) { return 0 }
  pages[page].sentences[@sentence].recording(@language).frames
}

pub spec fn Session.is_telling_story(self, frame: Int) -> Bool {
  not @is_held(frame) and not @place_at(frame).is_finished(@pages)
}

pub spec fn Session.is_saying_word(self, frame: Int) -> Bool {
  @interruption(frame) is some(touch) and frame < @word_end(touch)
}

pub spec fn Session.is_silent(self, frame: Int) -> Bool {
  not @is_telling_story(frame) and not @is_saying_word(frame)
}

// Whether a frame of the output is the one that's `offset` frames into the recording at `place`.
pub spec fn Session.plays(self, frame: Int, place: Place, offset: Int) -> Bool {
  @narrates(frame, place, offset) or @says_touched(frame, place, offset)
}

// Whether it's that frame as part of the story.
pub spec fn Session.narrates(self, frame: Int, place: Place, offset: Int) -> Bool {
  @is_telling_story(frame)
    and @bookmark(frame + 1) == Bookmark {
      page: place.page,
      language: place.language,
      sentence: place.sentence,
      frames_played: offset + 1,
    }
}

// Whether it's that frame as part of a touched word.
pub spec fn Session.says_touched(self, frame: Int, place: Place, offset: Int) -> Bool {
  @interruption(frame) is some(touch)
    and has_spot(@pages, touch.spot)
    and frame < @word_end(touch)
    and place == touch.spot.place
    and offset == word_at(@pages, touch.spot).start + frame - touch.start
}

// Whether the book has nothing left to play. So it isn't idle in a pause that the story follows,
// but it is while it only keeps a place.
pub spec fn Session.is_idle(self, frame: Int) -> Bool {
  if @page_at(@ms_of(frame)) is none { return true }
  @place_at(frame).is_finished(@pages) and not @is_saying_word(frame)
}

// Whether the script is over, the sensors are at rest and the book has nothing left to play.
pub spec fn Session.is_over(self, frame: Int) -> Bool {
  ms = @ms_of(frame)
  @is_idle(frame)
    and (every event in @events { event.at_ms <= ms })
    and ms >= inputs.steady_from(@events)
    and @page_at(ms) == @reading_at(ms)
}
