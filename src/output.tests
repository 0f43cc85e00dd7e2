import ./helpers { one_per_ms, small_book, wav_file }
import ./narrator { Burst }
import ./simulation { Passage }

// A pause, and then the start of "Ìjàpá", with silence before and after.
fn cut_off_word() -> Performance {
  place = book.Place { page: 0, sentence: 1, language: :second }
  pause = Passage { at: 5000, burst: Burst { place, address: 14, frames: 1, lit_word: none } }
  word = Passage { at: 5001, burst: Burst { place, address: 15, frames: 2, lit_word: 0 } }
  Performance { passages: [pause, word], frames: 5005 }
}

test "the sound has silence wherever nothing plays" {
  var file = List<u8>()
  write_sound(small_book(), cut_off_word(), piece => file.extend(piece))
  expect file == wav_file(one_per_ms, concat([List.filled(5000, u8(128)), "GHI", [128, 128]]))
}

test "the timeline has only the words, counted from 1" {
  var file = List<u8>()
  write_timeline(small_book(), cut_off_word(), piece => file.extend(piece))
  expect file.utf8_lossy() == timeline_heading + "5001\t5003\t5001\t5003\t1\t2\t1\tYoruba\tÌjàpá\n"
}
