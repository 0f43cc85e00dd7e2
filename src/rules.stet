// What must never go wrong for a child, stated without the steps that session.stet takes. A run is
// proved to play just what its Session does, so these hold of every run.
part proofs/rules

import ./book { Page, Place, Spot, has_place, has_spot, recording_at, word_at }
import ./inputs
import ./script { Event }
import ./sensors { ignores_later_readings, is_open_while_stopped_on, is_stopped_on }
import ./session { Bookmark, Interruption, Session }

// A page that's merely flipped past, or has been left, is never heard, even if it's touched. Nor
// is the language that the switch isn't set to, apart from a touched word's own frames.
pub proof fn only_the_open_page_is_heard(session: Session, frame: Int, place: Place, offset: Int) {
  require frame >= 0 and session.plays(frame, place, offset)

  spec ms = session.ms_of(frame)
  claim is_stopped_on(session.readings(ms + 1), session.timing, place.page, ms + 1)
  claim place.language == session.language_at(ms) or any start in 0..=frame {
    session.counted_touch(start) is some(spot)
      and has_spot(session.pages, spot)
      and spot.place == place
      and offset == word_at(session.pages, spot).start + frame - start
      and offset < word_at(session.pages, spot).end
  }

  is_open_while_stopped_on(session.readings(ms + 1), session.timing, place.page, ms + 1)
}

// No page opens in the swings of a flicker, and neither of the two that they show is dropped.
// `events` is the script as far as the turn that flickers.
pub proof fn a_flicker_starts_and_stops_nothing(session: Session, events: [Event], ms: Int) {
  require events.last() is some(turn)
    and turn.action is :turn(_, flicker_ms)
    and turn.at_ms <= ms < turn.at_ms + flicker_ms

  spec start = events[events.size - 1].at_ms
  spec from = inputs.steady_reading(events[..events.size - 1], session.pages.size)
  spec to = inputs.steady_reading(events, session.pages.size)

  // It's a turn to somewhere else, and nothing has moved the sensors since.
  require from != to and every now in start..=ms {
    session.reading_at(now) == inputs.reading_after(events, session.pages.size, now)
  }

  // The first swing would add to an earlier showing of the new page, or absence of the old one.
  require ms >= start + 3 or session.reading_at(start - 1) == from

  spec was_open = session.page_at(ms - 1)
  claim session.page_at(ms) is none or session.page_at(ms) == was_open
  claim if was_open == from or was_open == to { session.page_at(ms) == was_open }

  ignores_later_readings(session.readings(ms), session.readings(ms + 1), session.timing, ms)
}

// A page that opens afresh at frame `start` and is left alone is read once from its top, in order
// and with no gaps. So what's heard depends only on the time since then.
pub proof fn an_open_page_is_read_once(session: Session, top: Place, start: Int, frame: Int) {
  require is_left_alone(session, top, start, frame)

  spec lengths = lengths_at(session, top)
  claim session.is_silent(frame) == (frame - start >= lengths.sum())
  claim every sentence in 0..lengths.size {
    offset = frame - start - lengths[..sentence].sum()
    if 0 <= offset < lengths[sentence] { session.plays(frame, Place { ..top, sentence }, offset) }
  }

  keeps_time(session, top, start, frame)
}

// The page opened afresh at frame `start`, and by `frame` it hasn't changed or been touched, and
// nor has the language changed.
spec fn is_left_alone(session: Session, top: Place, start: Int, frame: Int) -> Bool {
  opens_afresh(session, top.page, start)
    and stays_on(session, top, start, frame)
    and is_untouched(session, start, frame)
}

// The page opens, and she isn't coming straight back to it.
spec fn opens_afresh(session: Session, page: Size, frame: Int) -> Bool {
  page < session.pages.size
    and session.page_at(session.ms_of(frame)) == page
    and (frame == 0 or not has_her_place(session, page, session.ms_of(frame - 1)))
}

// The page is open, or it was the last to be and would be in time if it settled in the next poll.
spec fn has_her_place(session: Session, page: Size, ms: Int) -> Bool {
  claim result == (session.story_page(ms) == page) by { looks_back(session, ms) }

  any last in ms - session.timing.keep_ms..=ms {
    session.page_at(last) == page
      and every since in last + 1..=ms { session.page_at(since) is none }
  }
}

// The page and the switch stay as they are for this place.
spec fn stays_on(session: Session, place: Place, start: Int, frame: Int) -> Bool {
  0 <= start <= frame and every since in start..=frame {
    session.page_at(session.ms_of(since)) == place.page
      and session.language_at(session.ms_of(since)) == place.language
  }
}

// Touches that are ignored don't matter here.
spec fn is_untouched(session: Session, start: Int, frame: Int) -> Bool {
  every since in start..=frame { session.counted_touch(since) is none }
}

// The length in frames of each sentence on a page.
spec fn lengths_at(session: Session, top: Place) -> [Int] {
  claim every length in result { length > 0 }

  page = session.pages.get(top.page) else return []
  page.sentences.map(sentence => Int(sentence.recording(top.language).frames))
}

// From the frame at which a touch counts, its word is heard from start to end, and then the pause.
// Only another touch, a switch or the page's going cuts them short.
pub proof fn a_touched_word_is_said(session: Session, spot: Spot, start: Int, frame: Int) {
  require has_spot(session.pages, spot) and session.counted_touch(start) == spot

  spec story = Place { ..spot.place, language: session.language_at(session.ms_of(start)) }

  require stays_on(session, story, start, frame) and is_untouched(session, start + 1, frame)

  spec word = word_at(session.pages, spot)
  spec offset = word.start + frame - start
  claim if offset < word.end {
    session.plays(frame, spot.place, offset) and not session.is_over(frame)
  }

  claim if offset >= word.end and (offset - word.end) * 1000 < session.pause_ms * session.rate {
    session.is_silent(frame)
  }

  touch_stays_in_force(session, spot, start, frame)
}

// A touched word that a drop cuts off doesn't come back with its page.
pub proof fn a_drop_ends_a_touched_word(session: Session, dropped: Int, frame: Int) {
  require dropped <= frame and session.page_at(session.ms_of(dropped)) is none
  require is_untouched(session, dropped, frame)
  claim not session.is_saying_word(frame)
}

// The next three say that neither touches nor coming straight back cost the child any of the story,
// however often she does them. While her place is kept and the switch stays as it is, each frame of
// the story is followed by the next, or by the start of its word if a touch or a drop cut that
// word. Nothing follows the page's last.
pub proof fn no_story_is_skipped(
  session: Session,
  last: Int,
  place: Place,
  offset: Int,
  frame: Int,
) {
  require last < frame and has_place(session.pages, place) and session.narrates(last, place, offset)
  require stays_near(session, place, last, frame) and is_story_quiet(session, last + 1, frame)

  spec recording = recording_at(session.pages, place)
  spec is_stopped =
    not is_untouched(session, last + 1, frame) or not stays_open(session, place.page, last, frame)
  spec cut = recording.words.first_where(word => word.start <= offset and offset + 1 < word.end)
  claim if is_stopped and cut is some(word) {
    is_due(session, place, word.start, last + 1, frame)
  } else if offset + 1 < recording.frames {
    is_due(session, place, offset + 1, last + 1, frame)
  } else if place.sentence + 1 < session.pages[place.page].sentences.size {
    is_due(session, Place { ..place, sentence: place.sentence + 1 }, 0, last + 1, frame)
  } else {
    not session.is_telling_story(frame)
  }

  open_until_dropped(session, place, last, frame)
  waits_in_place(session, place, last + 1, frame)
  interruption_lasts(session, last, frame)
}

// A page that opens afresh is read from its very top, even if touches or drops hold it up and the
// language is switched before any of it is heard. `start` is the frame at which it opened, or that
// of such a switch.
pub proof fn no_beginning_is_skipped(
  session: Session,
  top: Place,
  opened: Int,
  start: Int,
  frame: Int,
) {
  require top.sentence == 0
    and has_place(session.pages, top)
    and opens_afresh(session, top.page, opened)
  require 0 <= opened <= start
    and every since in opened..start { has_her_place(session, top.page, session.ms_of(since)) }
  require start == opened or session.language_at(session.ms_of(start - 1)) != top.language
  require stays_near(session, top, start, frame) and is_story_quiet(session, opened, frame)
  claim is_due(session, top, 0, start, frame)

  if opened < start { waiting_keeps_the_sentence(session, top, opened, start) }

  waits_in_place(session, top, start, frame)
  interruption_lasts(session, start, frame)
}

// A switch at frame `switched` goes to the match of the last sentence that the story was in,
// whatever has been touched since, and even if the page had ended or her place is only being kept.
// It ends any word or pause, so on an open page only a new touch can delay that sentence.
pub proof fn no_match_is_skipped(
  session: Session,
  last: Int,
  place: Place,
  offset: Int,
  switched: Int,
  frame: Int,
) {
  require 0 <= last < switched
    and has_place(session.pages, place)
    and session.narrates(last, place, offset)
  require every since in last..switched { has_her_place(session, place.page, session.ms_of(since)) }

  spec matching = Place { ..place, language: session.language_at(session.ms_of(switched)) }

  require matching.language != session.language_at(session.ms_of(switched - 1))
  require stays_near(session, matching, switched, frame)
    and is_story_quiet(session, last + 1, frame)

  claim is_due(session, matching, 0, switched, frame)

  waiting_keeps_the_sentence(session, place, last, switched)
  waits_in_place(session, matching, switched, frame)
  interruption_lasts(session, switched, frame)
}

// The switch stays as it is for this place, and whenever its page is dropped there's still time to
// come straight back.
spec fn stays_near(session: Session, place: Place, start: Int, frame: Int) -> Bool {
  0 <= start <= frame and every since in start..=frame {
    has_her_place(session, place.page, session.ms_of(since))
      and session.language_at(session.ms_of(since)) == place.language
  }
}

spec fn stays_open(session: Session, page: Size, start: Int, frame: Int) -> Bool {
  every since in start..=frame { session.page_at(session.ms_of(since)) == page }
}

// None of the story is heard from `start` until `end`, though touched words may be.
spec fn is_story_quiet(session: Session, start: Int, end: Int) -> Bool {
  every frame in start..end { not session.is_telling_story(frame) }
}

// If its page is open, the run isn't over, and this frame of the story is heard at `frame`. It can
// only be put off by a touch that has counted since `start` and since any drop, and for no longer
// than that touch's word and pause.
spec fn is_due(session: Session, place: Place, offset: Int, start: Int, frame: Int) -> Bool {
  if session.page_at(session.ms_of(frame)) is none { return session.is_silent(frame) }
  if session.is_over(frame) { return false }
  if session.is_telling_story(frame) { return session.narrates(frame, place, offset) }
  any since in start..=frame {
    session.counted_touch(since) is some(spot)
      and stays_open(session, place.page, since, frame)
      and frame < session.word_end(Interruption { spot, start: since }) + session.pause_frames()
  }
}

// Ending a run loses nothing, as the book would have stayed silent.
pub proof fn nothing_follows_the_end(session: Session, end: Int, frame: Int) {
  require 0 <= end <= frame and session.is_over(end)
  claim session.is_over(frame)
  decreases frame - end

  if frame == end { return }
  nothing_follows_the_end(session, end, frame - 1)
  before = session.ms_of(frame - 1)
  ms = session.ms_of(frame)
  prove before <= ms <= before + 1
  if ms == before { return }
  prove session.events_by(before) == session.events and session.events_by(ms) == session.events
  is_steady(session.events, session.pages.size, ms)
  ignores_later_readings(session.readings(ms), session.readings(ms + 1), session.timing, ms)
  prove session.page_at(ms) == session.page_at(before)
  prove session.counted_touch(frame) is none
}
