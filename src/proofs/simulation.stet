// What the run's loops need, to keep up with a Session that goes a frame at a time.
part of simulation

// The events that are due are the first ones.
proof fn due_in_order(events: [Event], ms: Int, count: Int) {
  require 0 <= count <= events.size
  require every i, event in events { (event.at_ms <= ms) == (i < count) }
  claim events.filter(event => event.at_ms <= ms) == events[..count]
}

// The frames between two polls all start in one millisecond.
proof fn in_millisecond(session: Session, ms: Int, start: Int, end: Int) {
  require 0 <= ms and (start - 1) * 1000 < ms * session.rate <= start * 1000
  require (end - 1) * 1000 < (ms + 1) * session.rate <= end * 1000
  claim start < end and every frame in start..end { session.ms_of(frame) == ms }
}

// Within a millisecond, a sentence that's playing carries on.
proof fn keeps_playing(session: Session, start: Int, end: Int, place: Place, offset: Int) {
  require 0 <= start < end and has_place(session.pages, place)
  require every frame in start..end { session.ms_of(frame) == session.ms_of(start) }
  require session.plays(start, place, offset)
  require offset + end - start <= recording_at(session.pages, place).frames
  claim every frame in start..end { session.plays(frame, place, offset + frame - start) }
  decreases end - start

  if end == start + 1 { return }
  keeps_playing(session, start, end - 1, place, offset)
}

// Within a millisecond, so does silence.
proof fn stays_silent(session: Session, start: Int, end: Int) {
  require 0 <= start < end and session.is_silent(start)
  require every frame in start..end { session.ms_of(frame) == session.ms_of(start) }
  claim every frame in start..end { session.is_silent(frame) }
  claim session.bookmark(end) == session.steer(session.bookmark(start), session.ms_of(start))
  decreases end - start

  if end > start + 1 { stays_silent(session, start, end - 1) }
}

proof fn finishes_with_its_bookmark(narrator: Narrator) {
  claim narrator.is_finished() == bookmark_of(narrator).is_finished(narrator.pages)
}
