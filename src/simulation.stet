// Runs the firmware against a script, a millisecond at a time, and logs what it plays.
part proofs/simulation

import ./aside { Pause }
import ./board { Board }
import ./book { Page, Place, has_place, recording_at }
import ./cues { Tables }
import ./device { Device }
import ./narrator { Narrator, is_in_step }
import ./script { Event, Touch, is_playable }
import ./sensors { Reading, Timing }
import ./session { Bookmark, Interruption, Session }
import ./speaker { Burst, Playback }
import ./wav

// A burst, and the frame of the output at which it starts.
pub data Passage { at: Size, burst: Burst }

// The sound and the timeline are both written from this. Between passages there's silence.
pub data Performance {
  passages: List<Passage>,
  frames: Size,
  ignored: List<Touch> = [],  // The touches whose pages weren't open.
}

pub data TooLong {}

pub fn Passage.end(self) -> Size { @at + @burst.frames }

// Every frame is the one that the script calls for, from the right page in the right language, and
// with its own word lit. The sound ends just when the run is over, and each ignored touch is
// listed.
pub spec fn is_whole_run(session: Session, performance: Performance) -> Bool {
  is_heard_in(session, performance.passages, performance.frames)
    and are_in_step(session.pages, performance.passages)
    and session.is_over(performance.frames)
    and goes_on_until(session, performance.frames)
    and performance.ignored == session.ignored(session.ms_of(performance.frames) + 1)
}

spec fn are_in_step(pages: [Page], passages: [Passage]) -> Bool {
  every passage in passages { is_in_step(pages, passage.burst) }
}

// Whether these passages, with silence around them, are the first `frames` frames of a session.
spec fn is_heard_in(session: Session, passages: [Passage], frames: Int) -> Bool {
  is_silence(session, end_of(passages, passages.size), frames) and every i, passage in passages {
    is_silence(session, end_of(passages, i), passage.at) and is_played(session, passage)
  }
}

// Where the first `count` passages end.
pub spec fn end_of(passages: [Passage], count: Int) -> Int {
  if 0 < count <= passages.size {
    passages[count - 1].at + passages[count - 1].burst.frames
  } else {
    0
  }
}

spec fn is_silence(session: Session, start: Int, end: Int) -> Bool {
  start <= end and every frame in start..end { session.is_silent(frame) }
}

spec fn is_played(session: Session, passage: Passage) -> Bool {
  burst = passage.burst
  has_place(session.pages, burst.place) and every frame in passage.at..passage.at + burst.frames {
    offset = burst.address - recording_at(session.pages, burst.place).address
    session.plays(frame, burst.place, offset + frame - passage.at)
  }
}

spec fn goes_on_until(session: Session, end: Int) -> Bool {
  every frame in 0..end { not session.is_over(frame) }
}

spec fn bookmark_of(narrator: Narrator) -> Bookmark {
  Bookmark {
    page: narrator.page,
    language: narrator.language,
    sentence: narrator.sentence,
    frames_played: narrator.frames_played,
  }
}

// Whether the device is at this place in the story, and has just as much of a touched word and its
// pause still to play as is left at `frame`.
spec fn is_at(
  device: Device,
  session: Session,
  bookmark: Bookmark,
  latest: Interruption?,
  frame: Int,
) -> Bool {
  said = device.aside
  if bookmark_of(device.narrator) != bookmark { return false }
  touch = latest else return said.spot is none
  pause = if bookmark.is_finished(session.pages) { 0 } else { session.pause_frames() }
  said.spot == touch.spot
    and said.word_left == max(session.word_end(touch) - frame, 0)
    and said.word_left + said.pause_left == max(session.word_end(touch) + pause - frame, 0)
}

// The device has the session's book and settings, and has seen its first `count` readings.
spec fn has_polled(device: Device, session: Session, count: Int) -> Bool {
  device.narrator.pages == session.pages
    and device.pause_frames == session.pause_frames()
    and device.debouncer.timing == session.timing
    and device.debouncer.readings == session.readings(count)
    and device.debouncer.closed_ms == min(session.closed_for(count - 1), session.timing.keep_ms + 1)
}

// The device has played the frames before this one.
spec fn has_reached(device: Device, session: Session, frame: Int) -> Bool {
  is_at(device, session, session.bookmark(frame), session.interruption(frame - 1), frame)
}

// It has also acted on what the child did by then.
spec fn is_ready_for(device: Device, session: Session, frame: Int) -> Bool {
  is_at(device, session, session.place_at(frame), session.interruption(frame), frame)
}

// Runs until the script is over, the sensors are at rest and the book has nothing left to play.
pub fn run(
  tables: Tables,
  format: wav.Format,
  timing: Timing,
  pause_ms: Pause,
  events: [Event],
) -> Performance fails TooLong {
  proved require is_playable(events, tables.pages)
  claim terminates
  claim never panics

  spec session = Session { pages: tables.pages, rate: format.rate, timing, pause_ms, events }
  claim if succeeds {
    is_whole_run(session, result) and result.frames <= format.max_frames()
  }

  // It only fails if the run isn't over before a WAV file's last millisecond.
  claim if fails {
    goes_on_until(session, format.max_frames() - format.rate / 1000)
  }

  // A pause may be longer than a WAV file, if it's never reached or is cut short.
  pause_frames = (pause_ms * format.rate).ceil_div(1000)
  var board = Board(tables.page_count()), device = Device(tables, timing, pause_frames)
  var passages = List<Passage>(), ignored = List<Touch>(), applied: Size = 0
  var now_ms: Size = 0, frame: Size = 0
  loop {
    invariant board.levels.size == tables.pages.size and device.narrator.pages == tables.pages
    invariant applied <= events.size and board.events == events[..applied]
    invariant every event in board.events { event.at_ms <= now_ms }
    invariant (frame - 1) * 1000 < now_ms * format.rate <= frame * 1000
    invariant has_polled(device, session, now_ms) and has_reached(device, session, frame)
    invariant ignored == session.ignored(now_ms)
    invariant are_in_step(tables.pages, passages) and is_heard_in(session, passages, frame)
    invariant goes_on_until(session, frame) and frame <= format.max_frames()
    decreases format.max_frames() - frame

    while events.get(applied) is some(event) and event.at_ms <= now_ms {
      invariant board.levels.size == tables.pages.size
      invariant applied <= events.size and board.events == events[..applied]
      invariant every done in board.events { done.at_ms <= now_ms }

      board.apply(event)
      applied += 1
    }

    prove board.events == session.events_by(now_ms) by { due_in_order(events, now_ms, applied) }
    next_poll = format.frame_at(now_ms + 1) else fail TooLong {}
    proof in_millisecond(session, now_ms, frame, next_poll)
    reading =
      poll(edit device, tables, board, edit ignored, now_ms, proof_only(frame), proof_only(session))
    frame = play_until(edit device, tables, edit passages, frame, next_poll, proof_only(session))

    is_idle = frame < next_poll

    // The sensors have stopped moving, and the device has caught up with what they show.
    is_at_rest = board.is_steady(now_ms) and device.debouncer.page == reading

    // These steps only make the proof quicker.
    prove (applied == events.size) == every event in events { event.at_ms <= now_ms }
    prove session.page_at(now_ms) == device.debouncer.page and session.reading_at(now_ms) == reading
    prove goes_on_until(session, frame)
    prove if is_idle {
      session.is_over(frame) == (applied == events.size and is_at_rest)
    }

    if applied == events.size and is_at_rest and is_idle {
      return Performance { passages, frames: frame, ignored }
    }

    now_ms += 1
    frame = next_poll
  }
}

// Shows the device the sensors and the switch, and then any touch. Returns the sensors' reading.
fn poll(
  edit device: Device,
  tables: Tables,
  board: Board,
  edit ignored: List<Touch>,
  now_ms: Size,
  frame: ProofOnly<Size>,
  session: ProofOnly<Session>,
) -> Reading {
  proved require session.pages == tables.pages and is_playable(session.events, tables.pages)
  proved require board.levels.size == tables.pages.size
    and board.events == session.events_by(now_ms)
  proved require session.ms_of(frame) == now_ms
    and (frame == 0 or session.ms_of(frame - 1) == now_ms - 1)
  proved require has_polled(device, session, now_ms) and has_reached(device, session, frame)
  proved require ignored == session.ignored(now_ms)
  claim has_polled(device, session, now_ms + 1) and is_ready_for(device, session, frame)
  claim ignored == session.ignored(now_ms + 1) and result == session.reading_at(now_ms)

  reading = board.reading(now_ms)
  proof backs_up_with_its_bookmark(device.narrator)
  device.poll(tables, reading, board.language)
  prove device.debouncer.readings == session.readings(now_ms + 1)

  if board.touched(now_ms) is some(spot) and not device.touch(tables, spot) {
    ignored.push(Touch { at_ms: now_ms, spot })
  }

  proof finishes_with_its_bookmark(device.narrator)
  prove bookmark_of(device.narrator) == session.place_at(frame)
  reading
}

// Logs what the device plays from frame `start` to the next poll, and returns where it runs out.
fn play_until(
  edit device: Device,
  tables: Tables,
  edit passages: List<Passage>,
  start: Size,
  next_poll: Size,
  session: ProofOnly<Session>,
) -> Size {
  proved require device.narrator.pages == tables.pages and session.pages == tables.pages
  proved require is_one_millisecond(session, start, next_poll)
  proved require is_ready_for(device, session, start)
  proved require device.debouncer.page == session.page_at(session.ms_of(start))
  proved require are_in_step(tables.pages, passages) and is_heard_in(session, passages, start)
  claim device.narrator.pages == tables.pages and identical(device.debouncer, old device.debouncer)
  claim device.pause_frames == old device.pause_frames and has_reached(device, session, next_poll)
  claim are_in_step(tables.pages, passages) and is_heard_in(session, passages, result)
  claim start <= result <= next_poll and is_silence(session, result, next_poll)
  claim every frame in start..next_poll { session.is_idle(frame) == (frame >= result) }

  var end = start
  while end < next_poll {
    invariant if end < next_poll {
      is_ready_for(device, session, end)
    } else {
      has_reached(device, session, end)
    }

    // The log has all that's heard before `end`, and nothing else.
    invariant are_in_step(tables.pages, passages) and is_heard_in(session, passages, end)

    match play_from(edit device, tables, end, next_poll, session) {
      some(:sound(burst)) => {
        log(edit passages, Passage { at: end, burst }, session)
        end += burst.frames
      }
      some(:pause(frames)) => end += frames
      none => break
    }
  }

  end
}

// Plays one burst or pause, which is just what the session has from frame `start`.
fn play_from(
  edit device: Device,
  tables: Tables,
  start: Size,
  next_poll: Size,
  session: ProofOnly<Session>,
) -> Playback? {
  proved require device.narrator.pages == tables.pages and session.pages == tables.pages
  proved require is_one_millisecond(session, start, next_poll)
    and is_ready_for(device, session, start)
  proved require device.debouncer.page == session.page_at(session.ms_of(start))
  claim device.narrator.pages == tables.pages and identical(device.debouncer, old device.debouncer)
  claim device.pause_frames == old device.pause_frames

  spec end = match result {
    some(:sound(burst)) => start + burst.frames
    some(:pause(frames)) => start + frames
    none => next_poll
  }

  claim start < end <= next_poll and has_reached(device, session, end)
  claim every frame in start..end { session.is_idle(frame) == (result is none) }
  claim if result is some(:sound(burst)) {
    is_in_step(tables.pages, burst) and is_played(session, Passage { at: start, burst })
  } else {
    is_silence(session, start, end)
  }

  proof finishes_with_its_bookmark(device.narrator)
  spec is_aside = device.aside.word_left > 0 or device.aside.pause_left > 0
  playback = device.play(tables, next_poll - start)
  proof {
    match playback {
      some(:sound(burst)) => if is_aside {
        stays_put(session, start, start + burst.frames)
      } else {
        offset = burst.address - recording_at(tables.pages, burst.place).address
        prove session.narrates(start, burst.place, offset)
        keeps_playing(session, start, start + burst.frames, burst.place, offset)
      }
      some(:pause(frames)) => stays_put(session, start, start + frames)
      none => stays_put(session, start, next_poll)
    }
  }

  playback
}

spec fn is_one_millisecond(session: Session, start: Int, end: Int) -> Bool {
  0 <= start < end and every frame in start..end { session.ms_of(frame) == session.ms_of(start) }
}

// Joins a passage to the last one if it just carries on, so a word takes one entry however long it
// is.
fn log(edit passages: List<Passage>, next: Passage, session: ProofOnly<Session>) {
  proved require are_in_step(session.pages, passages) and is_in_step(session.pages, next.burst)
  proved require is_heard_in(session, passages, next.at) and is_played(session, next)
  claim are_in_step(session.pages, passages)
  claim is_heard_in(session, passages, next.at + next.burst.frames)

  if edit passages.last() is some(last) and carries_on(last, next) {
    last.burst.frames += next.burst.frames
  } else {
    passages.push(next)
  }
}

fn carries_on(last: Passage, next: Passage) -> Bool {
  next.at == last.end()
    and next.burst.address == last.burst.address + last.burst.frames
    and next.burst.place == last.burst.place
    and next.burst.lit_word == last.burst.lit_word
}
