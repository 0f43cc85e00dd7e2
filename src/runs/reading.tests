// Reading the book, its samples and the script, and the mistakes in them.
import server/scenarios { read_file_bytes, remove_file, run_command, write_file }
import /src/helpers { small_book_text }
import /src/main { expect_outputs, expect_refusal, play, with_book }
import ./sample_books {
  after_silence, book_of_tones, first_sentence_rows, hungry_tortoise, one_sentence,
  small_book_files, tones,
}

test "a script with an old Mac's line endings is played like any other" with scenarios {
  with_book(small_book_files(), "# She opens the book.\r0 turn 2\r", () => {
    expect run_command("{play} --settle 4").exit_code == 0
    expect read_file_bytes("out.wav") == after_silence(3, "mno")
  })
}

test "a script can name Yorùbá, though its accents were typed another way" with scenarios {
  book = small_book_files().replace("Yoruba", "Yor\u{f9}b\u{e1}")
  with_book(book, "0 language Yoru\u{300}ba\u{301}\n0 turn 2", () => {
    expect run_command("{play} --settle 4").exit_code == 0
    expect read_file_bytes("out.wav") == after_silence(3, "MNO")
  })
}

test "a book from a Windows editor is read, with a script whose lines and accents differ"
    with scenarios {
  lines =
    one_sentence().text.replace("Yoruba", "Yor\u{f9}b\u{e1}").lines().map(line => "\t{line} \r\n")
  book = book_of_tones("\u{feff}# Second draft\r\n\r\n" + lines.join(""), [640, 576])
  turns = "# She starts in Yoruba.\r0 language Yoru\u{300}ba\u{301}\r0 turn 1\r"
  rows: List<Text> = ["449|899|3592|7192|1|1|1|Yor\u{f9}b\u{e1}|Ìjàpá"]
  with_book(book, turns, () => expect_outputs("", rows, [('.', 399), ('B', 576)]))
}

test "a word is the rest of its line, even with a # in it" with scenarios {
  book = one_sentence().replace("This", "Room #1").replace("600 is", "600 is # note")
  rows: List<Text> = [
    "499|699|3992|5592|1|1|1|English|Room #1",
    "749|999|5992|7992|1|1|2|English|is # note",
  ]
  with_book(book, "0 turn 1", () => expect_outputs("", rows, [('.', 399), ('A', 640)]))
}

test "a sample is as long as its header says, and is refused if its file is shorter"
    with scenarios {
  whole = tones([('A', 640)])
  with_book(one_sentence(), "0 turn 1", () => {
    write_file("story/A", concat([whole, "AAAAAAAA"]))
    expect_outputs("", first_sentence_rows, [('.', 399), ('A', 640)])
    write_file("story/A", whole[..whole.size - 1])
    expect_refusal(play, 1, "story/book.txt:4: A is cut short")
  })
}

test "a mistake says where it is, and nothing is written" with scenarios {
  with_book(small_book_files(), "0 turn 1\n5 turn 9", () => {
    expect_refusal(play, 1, "turns:2: expected a page from 1 to 4")
    write_file("turns", [0xff, 0xfe])
    expect_refusal(play, 1, "turns isn't UTF-8 text")
    write_file("story/mno", "noise")
    expect_refusal(play, 1, "story/book.txt:17: mno isn't a WAV file")
    remove_file("story/mno")
    expect_refusal(play, 2, "story/mno: no such file or folder")
    write_file("story/book.txt", small_book_text.replace("mno", "../turns"))
    expect_refusal(play, 1, "story/book.txt: the path ../turns leaves the book's folder")
  })
}

test "words that overlap by a millisecond are a mistake" with scenarios {
  with_book(one_sentence().replace("350 600", "299 600"), "0 turn 1", () => {
    expect_refusal(play, 1, "story/book.txt:6: the word starts before the one above it ends")
  })
}

test "a missing sample is refused, even if the script would never play it" with scenarios {
  with_book(one_sentence(), "0 turn 1", () => {
    remove_file("story/B")
    expect_refusal(play, 2, "story/B: no such file or folder")
  })
}

test "a touch on a word that only the other language has is a mistake" with scenarios {
  with_book(hungry_tortoise(), "0 turn 1\n500 touch 1 1 3 Yoruba", () => {
    expect_refusal(play, 1, "turns:2: expected a word from 1 to 2 in Yoruba")
  })
}
