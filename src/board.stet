// The simulated hardware: a sensor for each page, a slide switch for the language, and words that
// feel a touch.
import ./book { Language, Spot }
import ./inputs { language_after, reading_after, steady_from, steady_reading, touch_after }
import ./script { Event, Touch, is_inside }
import ./sensors { Reading }

const swing_ms = 3

// Until `end_ms`, the sensors swing back and forth to what they showed before a turn.
data Flicker { previous: Reading, start_ms: Size, end_ms: Int }

pub type Board {
  pub readonly levels: List<Bool>,
  pub readonly language: Language = :first,
  shown: Reading = none,  // What the levels show. They're only scanned when they change.
  flicker: Flicker = Flicker { previous: none, start_ms: 0, end_ms: 0 },
  last_touch: Touch? = none,
  pub readonly events: ProofOnly<List<Event>> = proof_only([]),  // Every event so far.
}
  // Each sensor, and the switch, is as the script left it.
  claim every page, level in @levels { level == inputs.is_on(@events, page) }
  claim @language == language_after(@events)
  claim @shown == steady_reading(@events, @levels.size)
  claim if @flicker.previous is some(page) { page < @levels.size }
  claim @flicker.end_ms == steady_from(@events)
  claim @flicker.start_ms == 0 or any event in @events { event.at_ms == @flicker.start_ms }
  claim every ms: Size {
    if ms >= @flicker.start_ms {
      reading_after(@events, @levels.size, ms)
        == if @flicker.swings_back(ms) { @flicker.previous } else { @shown }
    }
  }
  claim every ms: Size {
    touch_after(@events, ms) == if @last_touch?.at_ms == ms { @last_touch?.spot } else { none }
  }

pub fn Board.new(page_count: Size) -> Board {
  claim result.levels.size == page_count and result.events.is_empty()

  Board { levels: List.filled(page_count, false) }
}

pub fn Board.apply(edit self, event: Event) {
  proved require is_inside(event.action, @levels.size)
  claim @levels.size == old @levels.size and @events == old @events + [event]

  @events = proof_only(@events + [event])
  var flicker_ms: Size = 0
  match event.action {
    :turn(page, ms) => {
      @levels.fill(false)
      if page is some(index) { @levels[index] = true }
      flicker_ms = ms
    }
    :set_sensor(page, is_on) => @levels[page] = is_on
    :choose(language) => {
      @language = language
      return
    }
    :touch(spot) => {
      @last_touch = Touch { at_ms: event.at_ms, spot }
      return
    }
  }

  @flicker = Flicker { previous: @shown, start_ms: event.at_ms, end_ms: event.at_ms + flicker_ms }
  @shown = sensors.scan(@levels)
}

pub fn Board.is_steady(self, now_ms: Size) -> Bool { now_ms >= @flicker.end_ms }

pub fn Board.reading(self, now_ms: Size) -> Reading {
  proved require every event in @events { event.at_ms <= now_ms }
  claim result == reading_after(@events, @levels.size, now_ms)
  claim if result is some(page) { page < @levels.size }

  if @flicker.swings_back(now_ms) { @flicker.previous } else { @shown }
}

// A touch lasts for just its own millisecond.
pub fn Board.touched(self, now_ms: Size) -> Spot? {
  claim result == touch_after(@events, now_ms)

  if @last_touch is some(touch) and touch.at_ms == now_ms { touch.spot } else { none }
}

// The first swing is to the new page, or the old one would seem to lie open for longer than it did.
fn Flicker.swings_back(self, now_ms: Size) -> Bool {
  now_ms < @end_ms and (now_ms - @start_ms) / swing_ms % 2 != 0
}

test "a flicker swings between the two pages, and ends on time" {
  var board = Board(3)
  board.apply(Event { at_ms: 0, action: :turn(1, 0) })
  board.apply(Event { at_ms: 10, action: :turn(2, 11) })
  expect List.filled_by(15, ms => "{board.reading(10 + ms) else 9}").join("") == "222111222112222"
}

test "a millisecond's last touch is felt, and it moves nothing and doesn't end a flicker" {
  place = book.Place { page: 0, sentence: 0, language: :second }
  var board = Board(3)
  board.apply(Event { at_ms: 0, action: :turn(1, 0) })
  board.apply(Event { at_ms: 10, action: :turn(2, 11) })
  for word in 0..3 {
    board.apply(Event { at_ms: 10, action: :touch(Spot { place, word }) })
  }

  expect board.touched(10) == Spot { place, word: 2 }
  expect board.touched(11) is none and board.language == :first
  expect List.filled_by(15, ms => "{board.reading(10 + ms) else 9}").join("") == "222111222112222"
}

test "a stuck sensor hides the open page, and setting one ends a flicker" {
  var board = Board(3)
  board.apply(Event { at_ms: 0, action: :turn(1, 100) })
  board.apply(Event { at_ms: 5, action: :set_sensor(2, true) })
  expect board.reading(5) is none
  board.apply(Event { at_ms: 6, action: :set_sensor(2, false) })
  expect board.reading(each(6..20)) == 1
}

test "every page of a large book has a sensor of its own" {
  var board = Board(300)
  for page in 0..300 {
    board.apply(Event { at_ms: page, action: :set_sensor(page, true) })
    expect board.reading(page) == page
    board.apply(Event { at_ms: page, action: :set_sensor(page, false) })
    expect board.reading(page) is none
  }
}

test "a stuck sensor hides the open page, however far apart they are" {
  var board = Board(300)
  for stuck in 1..300 {
    board.apply(Event { at_ms: 0, action: :turn(0, 0) })
    board.apply(Event { at_ms: 0, action: :set_sensor(stuck, true) })
    expect board.reading(0) is none
    board.apply(Event { at_ms: 0, action: :set_sensor(0, false) })
    expect board.reading(0) == stuck
  }
}
