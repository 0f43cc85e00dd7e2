// The timeline's rows, and how its fields are quoted.
import server/scenarios { read_file_bytes, run_command }
import /src/helpers { wav_file }
import /src/main { expect_outputs, play, with_book }
import /src/wav
import ./sample_books { BookFiles, book_of_tones }

test "a long sentence has a row for each word, and nothing else" with scenarios {
  var story = "languages English Yoruba\npage 1\nsentence\nsample English A\n", rows = List<Text>()
  for word in 1..=45 {
    story.add("{word - 1} {word} w{word}\n")
    (on, off) = (398 + word, 399 + word)
    rows.push("{on}|{off}|{8 * on}|{8 * off}|1|1|{word}|English|w{word}")
  }

  story.add("sample Yoruba C\n0 10 Ìjàpá\n")
  with_book(book_of_tones(story, [64, 64, 32]), "0 turn 1", () => {
    expect_outputs("", rows, [('.', 399), ('A', 64)])
  })
}

test "dialogue's quotes are doubled, inside quotes" with scenarios {
  story = """
    languages English Yoruba
    page 1
    sentence
    sample English A
    0 10 "I
    10 20 am
    20 30 hungry,"
    30 40 said
    40 50 Tortoise.
    sample Yoruba C
    0 10 Ebi
    10 20 ń
    20 30 pa
    """
  rows: List<Text> = [
    `399|409|3192|3272|1|1|1|English|"""I"`,
    `409|419|3272|3352|1|1|2|English|am`,
    `419|429|3352|3432|1|1|3|English|"hungry,"""`,
    `429|439|3432|3512|1|1|4|English|said`,
    `439|449|3512|3592|1|1|5|English|Tortoise.`,
  ]
  with_book(book_of_tones(story, [64, 64, 32]), "0 turn 1", () => {
    expect_outputs("", rows, [('.', 399), ('A', 64)])
  })
}

test "a language's name is quoted too, and other marks are left alone" with scenarios {
  story = """
    languages English "Yoruba"
    page 1
    sentence
    sample English A
    0 10 “Don't,”
    10 20 'no'
    20 30 "
    sample "Yoruba" C
    0 10 "Rárá!"
    10 20 ni "Ìjàpá" wí
    """
  rows: List<Text> = [
    `399|409|3192|3272|1|1|1|English|“Don't,”`,
    `409|419|3272|3352|1|1|2|English|'no'`,
    `419|424|3352|3392|1|1|3|English|""""`,
    `424|434|3392|3472|1|1|1|"""Yoruba"""|"""Rárá!"""`,
    `434|444|3472|3552|1|1|2|"""Yoruba"""|"ni ""Ìjàpá"" wí"`,
  ]
  with_book(book_of_tones(story, [64, 64, 32]), "0 turn 1\n424 language \"Yoruba\"", () => {
    expect_outputs("", rows, [('.', 399), ('A', 25), ('C', 32)])
  })
}

test "at 11,025 Hz, words and the pause are rounded up to frames, and milliseconds down"
    with scenarios {
  format = wav.Format { rate: 11_025, channels: 1, depth: 1 }
  text = """
    languages English Yoruba
    page 1
    sentence
    sample English A
    1 101 This
    101 333 is
    sample Yoruba B
    7 301 Ìjàpá
    """
  samples: List<(Text, List<u8>)> = [
    ("A", wav_file(format, "A".repeat(4096))),
    ("B", wav_file(format, "B".repeat(4096))),
  ]
  with_book(BookFiles { text, samples }, "0 turn 1\n550 touch 1 1 1 Yoruba", () => {
    outcome = run_command("{play} --pause 3")
    expect outcome.exit_code == 0
    expect outcome.stdout.replace("\t", " ") == """
      on_ms off_ms on_frame off_frame page sentence word language text
      400 500 4411 5513 1 1 1 English This
      500 550 5513 6064 1 1 2 English is
      550 843 6064 9305 1 1 1 Yoruba Ìjàpá
      847 1079 9339 11897 1 1 2 English is

      """
    sound = concat([
      List.filled(4399, u8(128)),
      "A".repeat(1665),
      "B".repeat(3241),
      List.filled(34, u8(128)),
      "A".repeat(2982),
    ])
    expect read_file_bytes("out.wav") == wav_file(format, sound)
  })
}
