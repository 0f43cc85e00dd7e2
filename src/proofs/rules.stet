// The inductions behind rules.stet.
part of rules

// The story is on the last page that was open, unless that was too long ago.
proof fn looks_back(session: Session, ms: Int) {
  spec last = ms - session.closed_for(ms)
  claim every since in last + 1..=ms { session.page_at(since) is none }
  claim last < 0 or session.page_at(last) is not none
  claim session.story_page(ms)
    == if ms - last <= session.timing.keep_ms { session.page_at(last) } else { none }

  decreases max(ms + 1, 0)

  if ms >= 0 { looks_back(session, ms - 1) }
}

// A touch that's in force was so at any frame since it counted.
proof fn interruption_lasts(session: Session, earlier: Int, frame: Int) {
  require earlier <= frame
  claim if session.interruption(frame) is some(touch) and touch.start <= earlier {
    session.interruption(earlier) == touch
  }

  decreases frame - earlier

  if earlier < frame { interruption_lasts(session, earlier, frame - 1) }
}

proof fn touch_stays_in_force(session: Session, spot: Spot, start: Int, frame: Int) {
  require session.counted_touch(start) == spot and is_untouched(session, start + 1, frame)
  require stays_on(
    session,
    Place { ..spot.place, language: session.language_at(session.ms_of(start)) },
    start,
    frame,
  )
  claim session.interruption(frame) == Interruption { spot, start }
  decreases frame - start

  if frame > start { touch_stays_in_force(session, spot, start, frame - 1) }
}

spec fn is_never_dropped(session: Session, start: Int, frame: Int) -> Bool {
  every since in start..=frame { not session.is_drop(since) }
}

// While her place is kept, only a drop ends its page's being open.
proof fn open_until_dropped(session: Session, place: Place, start: Int, frame: Int) {
  require stays_near(session, place, start, frame)
  require session.page_at(session.ms_of(start)) == place.page
  claim stays_open(session, place.page, start, frame) == is_never_dropped(session, start + 1, frame)
  decreases frame - start

  if frame > start { open_until_dropped(session, place, start, frame - 1) }
}

// However many touches and drops come while the story waits, they only send it back once.
proof fn waits_in_place(session: Session, place: Place, start: Int, frame: Int) {
  require stays_near(session, place, start, frame) and is_story_quiet(session, start, frame)

  spec first = session.steer(session.bookmark(start), session.ms_of(start))
  spec is_uncut = is_untouched(session, start, frame) and is_never_dropped(session, start, frame)
  claim session.place_at(frame) == if is_uncut { first } else { first.back_up(session.pages) }

  decreases frame - start

  if frame == start { return }
  waits_in_place(session, place, start, frame - 1)
  prove session.bookmark(frame) == session.place_at(frame - 1)
}

// While her place is kept and the story waits, no touch, drop or switch changes its sentence.
proof fn waiting_keeps_the_sentence(session: Session, place: Place, last: Int, frame: Int) {
  require 0 <= last < frame and session.bookmark(last + 1).sentence == place.sentence
  require is_story_quiet(session, last + 1, frame)
  require every since in last..frame { has_her_place(session, place.page, session.ms_of(since)) }
  claim session.bookmark(frame).sentence == place.sentence
  decreases frame - last

  if frame > last + 1 { waiting_keeps_the_sentence(session, place, last, frame - 1) }
}

// The bookmark is as many frames into the page as have gone by since it opened, or at its end.
proof fn keeps_time(session: Session, top: Place, start: Int, frame: Int) {
  require is_left_alone(session, top, start, frame)

  spec lengths = lengths_at(session, top)
  spec after = session.bookmark(frame + 1)
  claim session.interruption(frame) is none
  claim session.is_silent(frame) == (frame - start >= lengths.sum())
  claim after.page == top.page and after.language == top.language
  claim if lengths.is_empty() {
    after.sentence == 0 and after.frames_played == 0
  } else {
    0 <= after.sentence < lengths.size
      and 0 < after.frames_played <= lengths[after.sentence]
      and lengths[..after.sentence].sum() + after.frames_played
        == min(frame + 1 - start, lengths.sum())
  }

  decreases frame - start

  prove session.page_at(session.ms_of(frame)) == top.page
    and session.language_at(session.ms_of(frame)) == top.language
  prove session.counted_touch(frame) is none
  before = session.place_at(frame)
  if frame > start {
    keeps_time(session, top, start, frame - 1)
  } else {
    prove before.sentence == 0 and before.frames_played == 0
  }

  if lengths.is_empty() { return }
  prove before.length(session.pages) == lengths[before.sentence]
}

proof fn is_steady(events: [Event], page_count: Size, ms: Int) {
  require ms >= inputs.steady_from(events)
  claim inputs.reading_after(events, page_count, ms) == inputs.steady_reading(events, page_count)
}
