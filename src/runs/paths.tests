// The paths that name samples. test/paths.py tries links.
import server/scenarios { read_file_bytes, run_command, write_file }
import /src/main { expect_outputs, expect_refusal, play, with_book }
import ./sample_books {
  BookFiles, first_sentence_rows, flip_and_switch, one_sentence, small_book_files, tones,
  two_sentences,
}

// The book also has a folder called takes, with another A in it, and there's a spare B outside it.
fn with_takes(book: BookFiles, scene: fn()) {
  with_book(book, "0 turn 1", () => {
    write_file("story/takes/A", tones([('T', 640)]))
    write_file("spare", tones([('B', 576)]))
    scene()
  })
}

test "a sample's path can have .. in it" with scenarios {
  with_takes(one_sentence().replace("English A", "English takes/../takes/A"), () => {
    expect_outputs("", first_sentence_rows, [('.', 399), ('T', 640)])
  })
}

test "a / or /. after a sample's name is ignored" with scenarios {
  book = one_sentence().replace("English A", each("English A/", "English A/."))
  with_book(book, "0 turn 1", () => {
    expect_outputs("", first_sentence_rows, [('.', 399), ('A', 640)])
  })
}

test "a refrain's sound is counted once, though it's named with and without ./" with scenarios {
  with_book(small_book_files().replace("xyz", "./mno"), flip_and_switch, () => {
    expect run_command(play).stderr.starts_with("The book needs 28 bytes of sound")
  })
}

test "a refrain's sound is counted once, though it's named with and without .." with scenarios {
  book = two_sentences()
    .replace("English A", "English takes/A")
    .replace("C\n40 480 Tortoise.", "takes/../takes/A\n100 300 This\n350 600 is")
  rows = first_sentence_rows
    + ["1139|1339|9112|10712|1|2|1|English|This", "1389|1639|11112|13112|1|2|2|English|is"]
  with_takes(book, () => {
    expect_outputs("", rows, [('.', 399), ('T', 1280)])
    expect run_command(play).stderr.starts_with("The book needs 15,360 bytes of sound")
  })
}

test "a path that leaves the book's folder is a mistake, even if it comes back" with scenarios {
  path = each("../story/B", "takes/../../spare")
  with_takes(one_sentence().replace("Yoruba B", "Yoruba {path}"), () => {
    expect_refusal(play, 1, "story/book.txt: the path {path} leaves the book's folder")
  })
}

test "the sound never replaces a sample whose path has .. in it" with scenarios {
  with_takes(one_sentence().replace("Yoruba B", "Yoruba takes/../B"), () => {
    message = "--sound would overwrite story/B, which is an input"
    expect_refusal("story turns --sound story/B", 2, message)
    expect read_file_bytes("story/B") == tones([('B', 576)])
  })
}
