// Compares everything from the editor's text to the output's bytes with a slow, plain model. The
// model follows README.md one frame at a time, and calls none of the program's logic.
import ./book
import ./cues { Tables }
import ./helpers { parse_book, wav_file }
import ./lines
import ./output
import ./script
import ./sensors { Timing }
import ./simulation
import ./wav

type Gap = Int where 0 <= it <= 2
type Length = Int where 1 <= it <= 4
type Wait = Int where 4 <= it <= 7
type Delay = Int where 0 <= it <= 15
type Pause = Int where 0 <= it <= 5
type Keep = Int where 0 <= it <= 20
type PageIndex = Int where 0 <= it <= 2

// Each word is the gap before it and its length, in milliseconds.
data Speech { words: Words, tail: Gap }
type Words = List<(Gap, Length)> where it.size <= 3
type Sentences = List<[Speech; 2]> where it.size <= 3
type Story = [Sentences; 3]

type Move =
  | turn(PageIndex)
  | fumble(PageIndex, Delay)
  | close(Delay)
  | sensor(PageIndex, Bool)
  | switch
  | touch(PageIndex, u8)
  | touch_here(u8)  // On the page that was last turned to, so that it usually counts.

type Moves = List<(Delay, Move)> where it.size <= 30

const names = ["English", "Igbo"]

// A sentence's words, as the book spells them and as the timeline prints them.
const spelled = [`"Yam,`, `please!"`, `Tortoise's`]
const printed = [`"""Yam,"`, `"please!"""`, `Tortoise's`]

// Neither this rate nor this size of frame is a round number.
const rate = 2205
const format = wav.Format { rate, channels: 1, depth: 3 }

fn ms_of(frame: Int) -> Int { frame * 1000 / rate }

// Returns the word that's heard in each frame.
fn Speech.frames(self) -> List<Int?> {
  var by_ms = List<Int?>(), by_frame = List<Int?>()
  for word, (gap, length) in @words {
    by_ms.grow_by(gap, none)
    by_ms.grow_by(length, word)
  }

  by_ms.grow_by(if @words.is_empty() { 1 } else { @tail }, none)
  while ms_of(by_frame.size) < by_ms.size { by_frame.push(by_ms[ms_of(by_frame.size)]) }
  by_frame
}

// No two frames in a book are the same, and none is silent.
fn frame_bytes(page: Int, sentence: Int, language: Int, frame: Int) -> [u8; 3] {
  [u8(page + 1), u8(2 * sentence + language), u8(frame)]
}

fn book_of(story: Story) -> book.Book {
  var text = "languages English Igbo\n", files = Map<Text, List<u8>>()
  for page, sentences in story {
    text.add("page {page + 1}\n")
    for sentence, both in sentences {
      text.add("sentence\n")
      for language, speech in both {
        file = "{page}-{sentence}-{language}"
        text.add("sample {names[language]} {file}\n{speech.timings()}")
        for frame in 0..speech.frames().size {
          files.get_or_insert(file, []).extend(frame_bytes(page, sentence, language, frame))
        }
      }
    }
  }

  parse_book(text, file => wav_file(format, files[file]))
}

fn Speech.timings(self) -> Text {
  var text = "", ms = 0
  for word, (gap, length) in @words {
    text.add("{ms + gap} {ms + gap + length} {spelled[word]}\n")
    ms += gap + length
  }

  text
}

data Touch { page: Int, sentence: Int, language: Int, word: Int }

// Returns the word that each move touches, if it's a touch and its page has any.
fn touches_of(story: Story, moves: Moves) -> List<Touch?> {
  var touches = List<Touch?>(), here = 0
  for (_, move) in moves {
    if move is :turn(page) | :fumble(page, _) { here = page }
    touches.push(match move {
      :touch(page, pick) => word_on(story, page, pick)
      :touch_here(pick) => word_on(story, here, pick)
      else => none
    })
  }

  touches
}

fn word_on(story: Story, page: Int, pick: Int) -> Touch? {
  var words = List<Touch>()
  for sentence, both in story[page] {
    for language, speech in both {
      for word in 0..speech.words.size { words.push(Touch { page, sentence, language, word }) }
    }
  }

  if words.is_empty() { none } else { words[pick % words.size] }
}

fn script_of(story: Story, moves: Moves) -> Text {
  touches = touches_of(story, moves)
  var text = "", ms = 0, language = 0
  for index, (delay, move) in moves {
    ms += delay
    if move is :switch { language = 1 - language }
    text.add(match move {
      :turn(page) => "{ms} turn {page + 1}\n"
      :fumble(page, flicker) => "{ms} turn {page + 1} flicker {flicker}\n"
      :close(flicker) => "{ms} close flicker {flicker}\n"
      :sensor(page, is_on) => "{ms} sensor {page + 1} {if is_on { "on" } else { "off" }}\n"
      :switch => "{ms} language {names[language]}\n"
      :touch(_, _) | :touch_here(_) => if touches[index] is some(t) {
        "{ms} touch {t.page + 1} {t.sentence + 1} {t.word + 1} {names[t.language]}\n"
      } else {
        // With nothing to touch, it's a line that does nothing.
        "{ms} language {names[language]}\n"
      }
    })
  }

  text
}

data Input { page: Int?, language: Int }

// Returns what the hardware shows in each millisecond, up to the first of its final state.
fn inputs_of(moves: Moves) -> List<Input> {
  var inputs = List<Input>(), on = List<Int>(), language = 0
  var swings = List<Int?>()  // What's left of a flicker, last first.
  for (delay, move) in moves {
    for _ in 0..delay {
      inputs.push(Input {
        page: if swings.pop() is some(swing) { swing } else { only(on) },
        language,
      })
    }

    before = only(on)
    match move {
      :turn(page) | :fumble(page, _) => on = [page]
      :close(_) => on = []
      :sensor(page, true) => _ = on.push_unique(page)
      :sensor(page, false) => on.retain(other => other != page)
      :switch => language = 1 - language
      :touch(_, _) | :touch_here(_) => {}
    }

    if move is not :switch | :touch(_, _) | :touch_here(_) { swings = [] }
    if move is :fumble(_, flicker) | :close(flicker) {
      for i in reverse 0..flicker {
        swings.push(if i % 6 < 3 { only(on) } else { before })
      }
    }
  }

  for page in reverse swings { inputs.push(Input { page, language }) }
  inputs + [Input { page: only(on), language }]
}

fn only(on: [Int]) -> Int? {
  if on is [page] { page } else { none }
}

data Frame { page: Int, sentence: Int, language: Int, index: Int, word: Int? }

fn rest_of_page(story: Story, page: Int, from_sentence: Int, language: Int) -> List<Frame> {
  var frames = List<Frame>()
  for sentence in from_sentence..story[page].size {
    for index, word in story[page][sentence][language].frames() {
      frames.push(Frame { page, sentence, language, index, word })
    }
  }

  frames
}

fn open_page(seen: [Int?], was_open: Int?, settle: Wait, release: Wait) -> Int? {
  page = seen[seen.size - 1]
  if page is not none and seen.last_items(settle).count(each => each == page) == settle {
    return page
  }

  if seen.last_items(release).has(was_open) { was_open } else { none }
}

// Returns the last touch of each millisecond that has any.
fn touches_by_ms(story: Story, moves: Moves) -> Map<Int, Touch> {
  var by_ms = Map<Int, Touch>(), ms = 0
  for index, touch in touches_of(story, moves) {
    ms += moves[index].0
    if touch is some(seen) { by_ms[ms] = seen }
  }

  by_ms
}

fn frames_of(story: Story, touch: Touch) -> List<Frame> {
  rest_of_page(story, touch.page, touch.sentence, touch.language)
    .filter(frame => frame.sentence == touch.sentence and frame.word == touch.word)
}

// If what's next in the queue is the middle of a word, puts the rest of that word back before it.
fn requeue_cut_word(story: Story, edit queue: List<Frame>) {
  if queue.is_empty() { return }
  Frame { page, sentence, language, index, word } = queue[0]
  cut = Touch { page, sentence, language, word: word else return }
  queue = frames_of(story, cut).filter(frame => frame.index < index) + queue
}

// What was left of a page when it was dropped.
data Dropped { page: Int, at_ms: Int, sentence: Int, queue: List<Frame> }

// `ignored` has the time and the page of each touch that's ignored.
data Outcome { played: List<Frame?>, ignored: List<(Size, Size)> }

fn model(
  story: Story,
  moves: Moves,
  settle: Wait,
  release: Wait,
  pause: Pause,
  keep: Keep,
) -> Outcome {
  inputs = inputs_of(moves)
  touches = touches_by_ms(story, moves)
  var played = List<Frame?>(), queue = List<Frame>(), seen = List<Int?>()
  var current = Input { page: none, language: 0 }, sentence = 0
  var interruption = List<Frame?>(), ignored = List<(Size, Size)>()
  var dropped: Dropped? = none
  loop {
    ms = ms_of(played.size)
    input = inputs[min(ms, inputs.size - 1)]
    if seen.size == ms {
      seen.push(input.page)
      next = Input { ..input, page: open_page(seen, current.page, settle, release) }
      if current.page is some(page) and next.page is none {
        requeue_cut_word(story, edit queue)
        dropped = Dropped { page, at_ms: ms, sentence, queue }
      }

      if next.language != current.language and edit dropped is some(left) {
        left.queue = rest_of_page(story, left.page, left.sentence, next.language)
      }

      if next.page != current.page { sentence = 0 }
      if next != current {
        interruption = []
        queue = if next.page is some(page) {
          rest_of_page(story, page, sentence, next.language)
        } else {
          []
        }
      }

      if next.page is some(page) and dropped.take() is some(left) {
        if page == left.page and ms - left.at_ms <= keep {
          sentence = left.sentence
          queue = left.queue
        }
      }

      current = next
      if touches.get(ms) is some(touch) {
        if current.page == touch.page {
          requeue_cut_word(story, edit queue)
          interruption = frames_of(story, touch).map(frame => some(frame))
          if not queue.is_empty() { interruption.grow_by((pause * rate + 999) / 1000, none) }
        } else {
          ignored.push((ms, touch.page))
        }
      }
    }

    if not interruption.is_empty() {
      played.push(interruption.remove(0))
    } else if queue.is_empty() {
      if ms >= inputs.size - 1 and current == input { return Outcome { played, ignored } }
      played.push(none)
    } else {
      sentence = queue[0].sentence
      played.push(queue.remove(0))
    }
  }
}

fn timeline_of(played: [Frame?]) -> List<Text> {
  var rows = List<Text>(), on = 0
  while on < played.size {
    var off = on + 1
    if played[on] is some(frame) and frame.word is some(word) {
      while off < played.size
          and played[off] == (Frame { ..frame, index: frame.index + off - on }) {
        off += 1
      }

      label = "{frame.page + 1}\t{frame.sentence + 1}\t{word + 1}\t{names[frame.language]}"
      rows.push("{ms_of(on)}\t{ms_of(off)}\t{on}\t{off}\t{label}\t{printed[word]}")
    }

    on = off
  }

  rows
}

fn sound_of(played: [Frame?]) -> List<u8> {
  var sound = List<u8>()
  for slot in played {
    sound.extend(
      if slot is some(f) { frame_bytes(f.page, f.sentence, f.language, f.index) } else { [0, 0, 0] }
    )
  }

  sound
}

fn expect_model(story: Story, moves: Moves, settle: Wait, release: Wait, pause: Pause, keep: Keep) {
  if story.all(page => page.is_empty()) {
    expect book_of(story) fails lines.Mistake { message: "the book has no sentences", .. }
    return
  }

  source = book_of(story)
  events = script.parse(script_of(story, moves), source)
  timing = Timing { settle_ms: u16(settle), release_ms: u16(release), keep_ms: u16(keep) }
  performance = simulation.run(Tables(source.pages), source.format, timing, pause, events)

  var sound = List<u8>(), timeline = List<u8>()
  _ = output.write_sound(source, performance, piece => sound.extend(piece))
  output.write_timeline(source, performance, piece => timeline.extend(piece))

  Outcome { played, ignored } = model(story, moves, settle, release, pause, keep)
  expect timeline.utf8_lossy().lines()[1..].join("\n") == timeline_of(played).join("\n")
  expect sound == wav_file(format, sound_of(played))
  expect performance.ignored.map(touch => (touch.at_ms, touch.spot.place.page)) == ignored
}

test "the sound and the timeline match the model" (
  story: Story,
  moves: Moves,
  settle: Wait,
  release: Wait,
  pause: Pause,
  keep: Keep,
) {
  expect_model(story, moves, settle, release, pause, keep)
}

// Each is a delay and a word to touch, or none for a switch.
type Fidgets = List<(Delay, u8?)> where it.size <= 29

test "they match it too while a child stays on one page, and touches and switches" (
  story: Story,
  fidgets: Fidgets,
  pause: Pause,
) {
  var moves: List<(Delay, Move)> = [(0, :turn(0))]
  for (delay, pick) in fidgets {
    moves.push((delay, if pick is some(word) { :touch_here(word) } else { :switch }))
  }

  expect_model(story, moves, 4, 4, pause, 0)
}

// She leaves for a while, by shutting the book or peeking at a page, and may fidget meanwhile.
data Trip { after: Delay, peek: PageIndex?, fidget: (Delay, u8?)?, back_after: Delay }
type Trips = List<Trip> where it.size <= 9

test "they match it too while a child keeps leaving one page and coming back" (
  story: Story,
  trips: Trips,
  pause: Pause,
  keep: Keep,
) {
  var moves: List<(Delay, Move)> = [(0, :turn(0))]
  for trip in trips {
    moves.push((trip.after, if trip.peek is some(page) { :turn(page) } else { :close(0) }))
    if trip.fidget is some((delay, pick)) {
      moves.push((delay, if pick is some(word) { :touch(0, word) } else { :switch }))
    }

    moves.push((trip.back_after, :turn(0)))
  }

  expect_model(story, moves, 6, 4, pause, keep)
}
