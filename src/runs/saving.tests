// Saving the sound.
import server/scenarios {
  check_all_or_nothing, check_concurrent, read_file_bytes, run_command, write_file,
}
import /src/main { play, refusal, with_book }
import ./sample_books { flip_and_switch, small_book_files }

test "the sound never replaces an input" with scenarios {
  with_book(
    small_book_files(),
    flip_and_switch,
    () => for input in ["turns", "story/book.txt", "story/XY"] {
      before = read_file_bytes(input)
      expect run_command("story turns --sound ./{input}")
        == refusal(2, "--sound would overwrite ./{input}, which is an input")
      expect read_file_bytes(input) == before
    },
  )
}

test "no timeline is printed if the sound can't be saved" with scenarios {
  with_book(small_book_files(), flip_and_switch, () => {
    expect run_command("story turns --sound nowhere/out.wav")
      == refusal(3, "nowhere/out.wav: no such file or folder")
  })
}

test "whatever fails, the sound file is the old one or the new one" with scenarios {
  with_book(small_book_files(), flip_and_switch, () => {
    write_file("out.wav", "an earlier run")
    check_all_or_nothing(play)
  })
}

test "two runs at once act as if one ran after the other" with scenarios {
  with_book(small_book_files(), flip_and_switch, () => {
    write_file("other", "0 turn 4")
    check_concurrent(play, "story other --sound out.wav")
  })
}
