// The options that take a time: their defaults, their effects and their ranges.
import server/scenarios { read_file_bytes, run_command }
import /src/main { expect_refusal, play, with_book }
import ./sample_books {
  after_silence, flip_and_switch, flip_back, flip_onward, hungry_tortoise, small_book_files,
  three_pages,
}

test "the two waits can be set" with scenarios {
  with_book(small_book_files(), "0 turn 1\n5 close", () => {
    expect run_command("{play} --settle 4 --release 5").exit_code == 0
    expect read_file_bytes("out.wav") == after_silence(3, "abcdef")
  })
}

test "the pause is 500 ms, unless it's set" with scenarios {
  (option, ms) = each(("", 500), ("--pause 0", 0), ("--pause 65535", 65_535))
  with_book(small_book_files(), "0 turn 2\n400 touch 2 1 1 Yoruba", () => {
    expect run_command("{play} {option}").exit_code == 0
    expect read_file_bytes("out.wav")
      == after_silence(399, concat(["mNO", List.filled(ms, u8(128)), "mno"]))
  })
}

test "a place is kept for 3,000 ms, unless that's set" with scenarios {
  (option, ms) = each(("", 3000), ("--keep 4", 4), ("--keep 65535", 65_535))
  (late, rest) = each((0, "defghij"), (1, "abcdefghij"))
  with_book(small_book_files(), "0 turn 1\n4 close\n{4 + ms + late} turn 1", () => {
    expect run_command("{play} --settle 4 --release 4 {option}").exit_code == 0
    expect read_file_bytes("out.wav")
      == after_silence(3, concat(["abcd", List.filled(ms + late, u8(128)), rest]))
  })
}

// Each option that takes a time, and the shortest that it accepts.
const time_options: List<(Text, Int)> = [
  ("--settle", 4),
  ("--release", 4),
  ("--pause", 0),
  ("--keep", 0),
]

// None of the options accepts these.
const bad_times: List<Text> = [
  "65536", "99999999999999999999", "-99999999999999999999", "0.5", "3.5", "400ms", "500ms", "long",
]

test "--help gives each time's range, and both of its ends are accepted" with scenarios {
  (option, shortest) = time_options[each(0..4)]
  with_book(small_book_files(), flip_and_switch, () => {
    help = run_command("--help").stdout.lines()
    expect help.any(line => line.contains(option) and line.contains("({shortest} to 65535)"))
    expect run_command("{play} {option} {shortest}").exit_code == 0
    expect run_command("{play} {option} 65535").exit_code == 0
  })
}

test "a time that's out of range or isn't a whole number is refused, and told the range"
    with scenarios {
  (option, shortest) = time_options[each(0..4)]
  var arguments: List<Text> = ["{option}="]
  too_short = List.filled_by(shortest + 1, index => "{index - 1}")  // From -1 up.
  for time in too_short + bad_times { arguments += ["{option} {time}", "{option}={time}"] }

  with_book(small_book_files(), flip_and_switch, () => {
    for argument in arguments {
      expect_refusal("{play} {argument}", 2, "{option} must be {shortest} to 65535 (see --help)")
    }
  })
}

// The first two waits would be filled by one swing of the script's flicker.
test "a time that's just out of range is refused in a run that would use it" with scenarios {
  (book, turns, options, message) = each(
    (three_pages(), flip_onward, "--settle 3", "--settle must be 4"),
    (three_pages(), flip_back, "--settle 4 --release 3", "--release must be 4"),
    (hungry_tortoise(), "0 turn 1\n500 touch 1 1 3 English", "--pause 65536", "--pause must be 0"),
    (hungry_tortoise(), "0 turn 1", "--keep 65536", "--keep must be 0"),
  )
  with_book(book, turns, () => {
    expect_refusal("{play} {options}", 2, "{message} to 65535 (see --help)")
  })
}
