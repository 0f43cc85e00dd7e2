// Turning pages, flickers and the language switch.
import server/scenarios { read_file_bytes, run_command, write_file }
import /src/helpers { one_per_ms, wav_file }
import /src/main { expect_outputs, play, with_book }
import ./sample_books {
  after_silence, book_of_tones, flip_and_switch, flip_back, flip_onward, small_book_files,
  three_pages,
}

test "a child flips past a page, stops on another and switches language" with scenarios {
  with_book(small_book_files(), flip_and_switch, () => {
    outcome = run_command(play)
    expect outcome.exit_code == 0
    expect outcome.stdout.replace("\t", " ") == """
      on_ms off_ms on_frame off_frame page sentence word language text
      799 801 799 801 1 1 1 English Good
      801 803 801 803 1 1 2 English morning
      804 805 804 805 1 2 1 English Tortoise
      806 810 806 810 1 2 1 Yoruba Ìjàpá

      """
    expect outcome.stderr.starts_with("The book needs 31 bytes of sound and 176 of cues")
    expect read_file_bytes("out.wav") == after_silence(798, "abcdefgGHIJKL")
  })
}

test "a page goes quiet once it has been gone for 50 ms, and not before" with scenarios {
  with_book(small_book_files(), "0 turn 4\n410 close\n459 turn 4\n500 close", () => {
    story = List.filled(200, u8('s'))
    write_file("story/xyz", wav_file(one_per_ms, story))
    expect run_command(play).exit_code == 0
    expect read_file_bytes("out.wav") == after_silence(399, story[..150])
  })
}

const first_page_rows: List<Text> = [
  "3|19|24|152|1|1|1|English|This",
  "23|39|184|312|1|1|2|English|is",
  "43|59|344|472|1|1|3|English|Tortoise.",
]

test "with the shortest waits, a flicker doesn't get a page read" with scenarios {
  rows = first_page_rows
    + ["122|138|976|1104|3|1|1|English|He", "138|154|1104|1232|3|1|2|English|slept."]
  with_book(three_pages(), flip_onward, () => {
    expect_outputs("--settle 4 --release 4", rows, [('.', 3), ('A', 64), ('.', 55), ('E', 32)])
  })
}

test "with the shortest waits, a flicker doesn't stop a page" with scenarios {
  with_book(three_pages(), flip_back, () => {
    expect_outputs("--settle 4 --release 4", first_page_rows, [('.', 3), ('A', 64)])
  })
}

test "a switch wakes a finished page that's in its release time" with scenarios {
  rows: List<Text> = [
    "399|415|3192|3320|1|1|1|English|This",
    "419|435|3352|3480|1|1|2|English|is",
    "439|455|3512|3640|1|1|3|English|Tortoise.",
    "1010|1036|8080|8288|1|1|1|Yoruba|Ìjàpá",
    "1040|1049|8320|8392|1|1|2|Yoruba|nìyí.",
    "1399|1415|11192|11320|2|1|1|Yoruba|Ó",
    "1415|1431|11320|11448|2|1|2|Yoruba|jẹun.",
  ]
  with_book(three_pages(), "0 turn 1\n1000 turn 2\n1010 language Yoruba", () => {
    expect_outputs("", rows, [('.', 399), ('A', 64), ('.', 547), ('B', 39), ('.', 350), ('D', 32)])
  })
}

test "a switch exactly between two sentences repeats the earlier one" with scenarios {
  story = """
    languages English Yoruba
    page 1
    sentence
    sample English A
    sample Yoruba B
    sentence
    sample English C
    100 300 This
    350 600 is
    sample Yoruba D
    50 500 Ìjàpá
    sentence
    sample English E
    40 480 Tortoise.
    sample Yoruba F
    60 300 Ebi
    340 650 ń
    """
  rows: List<Text> = [
    "755|955|6040|7640|1|2|1|English|This",
    "1005|1255|8040|10040|1|2|2|English|is",
    "1345|1795|10760|14360|1|2|1|Yoruba|Ìjàpá",
    "1931|2171|15448|17368|1|3|1|Yoruba|Ebi",
    "2211|2521|17688|20168|1|3|2|Yoruba|ń",
  ]
  book = book_of_tones(story, [256, 256, 640, 576, 512, 704])
  with_book(book, "0 turn 1\n1295 language Yoruba", () => {
    expect_outputs("", rows, [('.', 399), ('A', 256), ('C', 640), ('D', 576), ('F', 704)])
  })
}
