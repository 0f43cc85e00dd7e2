// Runs the firmware against a script, a millisecond at a time, and logs what it plays.
import ./board { Board }
import ./book { Page }
import ./cues { Tables }
import ./device { Device }
import ./narrator { Burst, is_in_step }
import ./script { Event }
import ./sensors { Timing }
import ./wav

// A burst, and the frame of the output at which it starts.
pub data Passage { at: Size, burst: Burst }

// The sound and the timeline are both written from this. Between passages there's silence.
pub data Performance { passages: List<Passage>, frames: Size }

pub data TooLong {}

pub fn Passage.end(self) -> Size { @at + @burst.frames }

spec fn are_in_step(pages: [Page], passages: [Passage]) -> Bool {
  every passage in passages { is_in_step(pages, passage.burst) }
}

// Runs until the script is over, the sensors have settled and the book has fallen silent.
pub fn run(tables: Tables, format: wav.Format, timing: Timing, events: [Event]) -> Performance
    fails TooLong {
  claim if succeeds { are_in_step(tables.pages, result.passages) }

  var board = Board(tables.page_count()), device = Device(tables, timing)
  var passages = List<Passage>(), pending = events
  var now_ms: Size = 0, frame: Size = 0
  loop {
    invariant board.levels.size == tables.pages.size and device.narrator.pages == tables.pages
    invariant are_in_step(tables.pages, passages)

    while pending.first() is some(event) and event.at_ms <= now_ms {
      board.apply(event)
      pending = pending[1..]
    }

    reading = board.reading(now_ms)
    device.poll(reading, board.language)

    next_poll = format.frame_at(now_ms + 1) else fail TooLong {}
    while frame < next_poll {
      burst = device.play(tables, next_poll - frame) else break
      log(edit passages, Passage { at: frame, burst }, proof_only(tables.pages))
      frame += burst.frames
    }

    is_silent = frame < next_poll
    has_settled = board.is_steady(now_ms) and device.debouncer.page == reading
    if pending.is_empty() and has_settled and is_silent {
      return Performance { passages, frames: frame }
    }

    now_ms += 1
    frame = next_poll
  }
}

// Joins a passage to the last one if it just carries on, so a word takes one entry however long it
// is.
fn log(edit passages: List<Passage>, next: Passage, pages: ProofOnly<List<Page>>) {
  proved require are_in_step(pages, passages) and is_in_step(pages, next.burst)
  claim are_in_step(pages, passages)

  if edit passages.last() is some(last) and carries_on(last, next) {
    last.burst.frames += next.burst.frames
  } else {
    passages.push(next)
  }
}

fn carries_on(last: Passage, next: Passage) -> Bool {
  next.at == last.end()
    and next.burst.address == last.burst.address + last.burst.frames
    and next.burst.place == last.burst.place
    and next.burst.lit_word == last.burst.lit_word
}
