// The inductions behind rules.stet.
part of rules

// A touch that's in force was so at any frame since it counted.
proof fn interruption_lasts(session: Session, earlier: Int, frame: Int) {
  require earlier <= frame
  claim if session.interruption(frame) is some(touch) and touch.start <= earlier {
    session.interruption(earlier) == touch
  }

  decreases frame - earlier

  if earlier < frame { interruption_lasts(session, earlier, frame - 1) }
}

// While a page stays open and silent, its bookmark stays on the last frame that was heard.
proof fn silence_keeps_the_place(
  session: Session,
  last: Int,
  place: Place,
  offset: Int,
  frame: Int,
) {
  require 0 <= last < frame
    and has_place(session.pages, place)
    and session.narrates(last, place, offset)
  require every between in last + 1..frame { session.is_silent(between) }
  require every since in last..frame { session.page_at(session.ms_of(since)) == place.page }
  require is_untouched(session, last + 1, frame - 1)
  claim session.bookmark(frame) == session.bookmark(last + 1)
  decreases frame - last

  if frame > last + 1 {
    silence_keeps_the_place(session, last, place, offset, frame - 1)
    interruption_lasts(session, last, frame - 1)
  }
}

// The bookmark is as many frames into the page as have gone by since it opened, or at its end.
proof fn keeps_time(session: Session, top: Place, start: Int, frame: Int) {
  require is_left_alone(session, top, start, frame)

  spec lengths = lengths_at(session, top)
  spec after = session.bookmark(frame + 1)
  claim session.interruption(frame) is none
  claim session.is_silent(frame) == (frame - start >= lengths.sum())
  claim after.page == top.page and after.language == top.language
  claim if lengths.is_empty() {
    after.sentence == 0 and after.frames_played == 0
  } else {
    0 <= after.sentence < lengths.size
      and 0 < after.frames_played <= lengths[after.sentence]
      and lengths[..after.sentence].sum() + after.frames_played
        == min(frame + 1 - start, lengths.sum())
  }

  decreases frame - start

  prove session.page_at(session.ms_of(frame)) == top.page
    and session.language_at(session.ms_of(frame)) == top.language
  prove session.counted_touch(frame) is none
  before = session.place_at(frame)
  if frame > start {
    keeps_time(session, top, start, frame - 1)
  } else {
    prove before.sentence == 0 and before.frames_played == 0
  }

  if lengths.is_empty() { return }
  prove before.length(session.pages) == lengths[before.sentence]
}

proof fn is_steady(events: [Event], page_count: Size, ms: Int) {
  require ms >= inputs.steady_from(events)
  claim inputs.reading_after(events, page_count, ms) == inputs.steady_reading(events, page_count)
}
