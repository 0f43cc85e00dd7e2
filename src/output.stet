// Writes a performance as a WAV file and as a timeline, a piece at a time.
import ./book { Book, has_place, recording_at }
import ./simulation { Passage, Performance, end_of }
import ./speaker { Burst }
import ./wav

const timeline_heading =
  "on_ms\toff_ms\ton_frame\toff_frame\tpage\tsentence\tword\tlanguage\ttext\n"

// Every byte that has gone through `put`.
type Written = ProofOnly<List<u8>>

spec fn silence_of(format: wav.Format, frames: Int) -> [u8] {
  opaque

  size = max(frames, 0) * (format.channels * format.depth)
  repeated_byte(if format.depth == 1 { 128 } else { 0 }, size)
}

spec fn frames_of(source: Book, burst: Burst) -> [u8] {
  opaque

  size = source.format.channels * source.format.depth
  start = min(burst.address * size, source.sound.size)
  source.sound[start..min(start + burst.frames * size, source.sound.size)]
}

// The sound of the first `count` passages, each after the silence that puts it at its own time.
spec fn sound_of(source: Book, passages: [Passage], count: Int) -> [u8] {
  decreases max(count, 0)

  passage = passages.get(count - 1) else return []
  silence = silence_of(source.format, passage.at - end_of(passages, count - 1))
  sound_of(source, passages, count - 1) + silence + frames_of(source, passage.burst)
}

pub fn write_sound<E>(source: Book, performance: Performance, add: fn([u8]) fails E) -> Written {
  claim if succeeds {
    passages = performance.passages
    result
      == source.format.header(performance.frames)
        + sound_of(source, passages, passages.size)
        + silence_of(source.format, performance.frames - end_of(passages, passages.size))
        + source.format.padding(performance.frames)
  }

  header = source.format.header(performance.frames)
  var written: Written = proof_only([]), frame = 0
  put(header, edit written, add)

  for index, passage in performance.passages {
    invariant frame == end_of(performance.passages, index)
    invariant written == header + sound_of(source, performance.passages, index)

    write_silence(source.format, passage.at - frame, edit written, add)
    write_burst(source, passage.burst, edit written, add)
    frame = passage.end()
  }

  write_silence(source.format, performance.frames - frame, edit written, add)
  put(source.format.padding(performance.frames), edit written, add)
  written
}

fn write_burst<E>(source: Book, burst: Burst, edit written: Written, add: fn([u8]) fails E) {
  claim if succeeds { written == old written + frames_of(source, burst) }

  size = source.format.frame_size()
  put(source.sound[burst.address * size..][..burst.frames * size], edit written, add)
}

fn write_silence<E>(
  format: wav.Format,
  frames: Size,
  edit written: Written,
  add: fn([u8]) fails E,
) {
  claim if succeeds { written == old written + silence_of(format, frames) }

  block = [format.silent_byte(); 4096]
  size = frames * format.frame_size()
  for count in 0..size / block.size {
    invariant written == old written + repeated_byte(block[0], count * block.size)

    put(block, edit written, add)
  }

  put(block[..size % block.size], edit written, add)
}

// All of the sound has to go through here, so that claims can say what it is.
fn put<E>(piece: [u8], edit written: Written, add: fn([u8]) fails E) {
  add(piece)
  written = proof_only(written + piece)
}

// Is only here for its claim. `add` gets just as many bytes as go through `put`, so no write goes
// around it.
pub fn sound_has_no_stray_bytes(source: Book, performance: Performance) -> ProofOnly<Bool> {
  claim result

  var received = 0
  written = write_sound(source, performance, piece => received += piece.size)
  proof_only(received == written.size)
}

// A passage's line in the timeline, which it only has if a word is lit.
spec fn row_of(source: Book, passage: Passage) -> [u8] {
  opaque

  word = passage.burst.lit_word else return []
  place = passage.burst.place
  if not has_place(source.pages, place) { return [] }
  lit = recording_at(source.pages, place).words.get(word) else return []
  (on, off) = (passage.at, passage.at + passage.burst.frames)
  language = if place.language is :first { source.languages.first } else { source.languages.second }
  "{on * 1000 / source.format.rate}\t{off * 1000 / source.format.rate}\t".bytes
    + "{on}\t{off}\t{place.page + 1}\t{place.sentence + 1}\t{word + 1}\t".bytes
    + field_of(language.bytes)
    + ['\t']
    + field_of(lit.text.bytes)
    + ['\n']
}

spec fn field_of(text: [u8]) -> [u8] {
  if not text.has('"') { return text }
  ['"'] + text.replace(['"'], ['"', '"']) + ['"']
}

pub spec fn timeline_of(source: Book, performance: Performance) -> [u8] {
  timeline_heading.bytes + performance.passages.flat_map(passage => row_of(source, passage))
}

// Writes a line of tab-separated values for each time that a word is lit. Its caller claims that
// just `timeline_of` is printed, and that proof needs one call of `add` for each passage.
pub fn write_timeline<E>(source: Book, performance: Performance, add: fn([u8]) fails E) {
  add(timeline_heading)
  for passage in performance.passages { add(format_row(source, passage)) }
}

fn format_row(source: Book, passage: Passage) -> Text {
  claim result.bytes == row_of(source, passage)

  word = passage.burst.lit_word else return ""
  place = passage.burst.place
  recording = source.pages[place.page].sentences[place.sentence].recording(place.language)
  times = "{source.format.ms_at(passage.at)}\t{source.format.ms_at(passage.end())}\t"
  numbers = "{passage.at}\t{passage.end()}\t{place.page + 1}\t{place.sentence + 1}\t{word + 1}\t"
  label = "{field(source.languages.name(place.language))}\t{field(recording.words[word].text)}\n"
  times + numbers + label
}

// A reader would take a bare " for the start of a field that runs on through tabs and lines. The
// csv library's writer isn't used, as it also quotes a field that starts with U+FEFF.
fn field(text: Str) -> Text {
  if text.has('"') { `"` + text.replace(`"`, `""`) + `"` } else { text }
}
