// What the run's loops need, to keep up with a Session that goes a frame at a time.
part of simulation

// The events that are due are the first ones.
proof fn due_in_order(events: [Event], ms: Int, count: Int) {
  require 0 <= count <= events.size
  require every i, event in events { (event.at_ms <= ms) == (i < count) }
  claim events.filter(event => event.at_ms <= ms) == events[..count]
}

// The frames between two polls all start in one millisecond.
proof fn in_millisecond(session: Session, ms: Int, start: Int, end: Int) {
  require 0 <= ms and (start - 1) * 1000 < ms * session.rate <= start * 1000
  require (end - 1) * 1000 < (ms + 1) * session.rate <= end * 1000
  claim start < end and every frame in start..end { session.ms_of(frame) == ms }
  claim start == 0 or session.ms_of(start - 1) == ms - 1
}

// Within a millisecond, a sentence that's playing carries on.
proof fn keeps_playing(session: Session, start: Int, end: Int, place: Place, offset: Int) {
  require is_one_millisecond(session, start, end) and has_place(session.pages, place)
  require session.narrates(start, place, offset)
  require offset + end - start <= recording_at(session.pages, place).frames
  claim every frame in start..end { session.narrates(frame, place, offset + frame - start) }
  claim session.interruption(end - 1) == session.interruption(start)
  decreases end - start

  if end == start + 1 { return }
  keeps_playing(session, start, end - 1, place, offset)
  prove session.narrates(end - 2, place, offset + end - 2 - start)
  prove session.narrates(end - 1, place, offset + end - 1 - start)
}

// Within a millisecond, a story that's finished or waiting stays where it is.
proof fn stays_put(session: Session, start: Int, end: Int) {
  require is_one_millisecond(session, start, end)
  require session.place_at(start).is_finished(session.pages)
    or session.page_at(session.ms_of(start)) is none
    or session.interruption(start) is some(touch)
      and end <= session.word_end(touch) + session.pause_frames()
  claim every frame in start..end {
    session.place_at(frame) == session.place_at(start)
      and session.interruption(frame) == session.interruption(start)
  }

  claim session.bookmark(end) == session.place_at(start)
  decreases end - start

  if end == start + 1 { return }
  stays_put(session, start, end - 1)
}

proof fn finishes_with_its_bookmark(narrator: Narrator) {
  claim narrator.is_finished() == bookmark_of(narrator).is_finished(narrator.pages)
}

proof fn backs_up_with_its_bookmark(narrator: Narrator) {
  spec bookmark = bookmark_of(narrator)
  claim bookmark.back_up(narrator.pages)
    == Bookmark { ..bookmark, frames_played: narrator.resume_frame() }
}
