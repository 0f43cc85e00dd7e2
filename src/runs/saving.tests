// Saving the sound.
import server/scenarios { check_all_or_nothing, check_concurrent, write_file }
import /src/main { expect_refusal, play, with_book }
import ./sample_books { flip_and_switch, one_sentence, small_book_files }

test "the sound never replaces an input" with scenarios {
  input = each("turns", "story/book.txt", "story/XY")
  with_book(small_book_files(), flip_and_switch, () => {
    message = "--sound would overwrite ./{input}, which is an input"
    expect_refusal("story turns --sound ./{input}", 2, message)
  })
}

test "no timeline is printed if the sound can't be saved" with scenarios {
  (book, turns) = each((small_book_files(), flip_and_switch), (one_sentence(), "0 turn 1"))
  with_book(book, turns, () => {
    message = "nowhere/out.wav: no such file or folder"
    expect_refusal("story turns --sound nowhere/out.wav", 3, message)
  })
}

test "whatever fails, the sound file is the old one or the new one" with scenarios {
  with_book(small_book_files(), flip_and_switch, () => {
    write_file("out.wav", "an earlier run")
    check_all_or_nothing(play)
  })
}

test "two runs at once act as if one ran after the other" with scenarios {
  with_book(small_book_files(), flip_and_switch, () => {
    write_file("other", "0 turn 4")
    check_concurrent(play, "story other --sound out.wav")
  })
}
