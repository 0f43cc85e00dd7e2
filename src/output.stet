// Writes a performance as a WAV file and as a timeline, a piece at a time.
import ./book { Book }
import ./simulation { Performance }

const timeline_heading =
  "on_ms\toff_ms\ton_frame\toff_frame\tpage\tsentence\tword\tlanguage\ttext\n"

pub fn write_sound<E>(source: Book, performance: Performance, add: fn([u8]) fails E) {
  format = source.format
  frame_size = format.frame_size()
  silence = [format.silent_byte(); 4096]
  add(format.header(performance.frames))

  var frame = 0
  for passage in performance.passages {
    write_repeated(silence, (passage.at - frame) * frame_size, add)
    add(source.sound[passage.burst.address * frame_size..][..passage.burst.frames * frame_size])
    frame = passage.end()
  }

  write_repeated(silence, (performance.frames - frame) * frame_size, add)
  add(format.padding(performance.frames))
}

fn write_repeated<E>(block: [u8], size: Size, add: fn([u8]) fails E) {
  for _ in 0..size / block.size { add(block) }
  add(block[..size % block.size])
}

// Writes a line of tab-separated values for each time that a word is lit.
pub fn write_timeline<E>(source: Book, performance: Performance, add: fn([u8]) fails E) {
  add(timeline_heading)
  for passage in performance.passages {
    word = passage.burst.lit_word else continue
    place = passage.burst.place
    recording = source.pages[place.page].sentences[place.sentence].recording(place.language)
    add("{source.format.ms_at(passage.at)}\t{source.format.ms_at(passage.end())}\t")
    add("{passage.at}\t{passage.end()}\t{place.page + 1}\t{place.sentence + 1}\t{word + 1}\t")
    add("{source.languages.name(place.language)}\t{recording.words[word].text}\n")
  }
}
