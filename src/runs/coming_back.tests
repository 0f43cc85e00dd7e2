// Coming back to a page that has been dropped.
import server/scenarios { run_command }
import /src/main { expect_outputs, play, with_book }
import ./sample_books {
  book_of_tones, first_sentence_rows, hungry_tortoise, one_sentence, two_sentences,
}

test "after a thumb over the sensor, the story carries on from the word that was cut"
    with scenarios {
  turns: List<Text> = ["0 turn 1", "800 sensor 1 off", "860 sensor 1 on"]
  rows: List<Text> = [
    "419|479|3352|3832|1|1|1|English|This",
    "499|559|3992|4472|1|1|2|English|is",
    "579|699|4632|5592|1|1|3|English|Tortoise.",
    "751|811|6008|6488|1|2|1|English|He",
    "831|849|6648|6792|1|2|2|English|is",
    "1259|1319|10072|10552|1|2|2|English|is",
    "1339|1479|10712|11832|1|2|3|English|hungry.",
  ]
  with_book(hungry_tortoise(), turns.join("\n"), () => {
    expect_outputs("", rows, [('.', 399), ('A', 352), ('C', 98), ('.', 410), ('C', 272)])
  })
}

test "after a peek at the next page, the story carries on from the gap that it was in"
    with scenarios {
  turns: List<Text> = [
    "0 language Yoruba",
    "0 turn 1",
    "460 turn 2 flicker 20",
    "560 turn 1 flicker 20",
  ]
  rows: List<Text> = [
    "419|519|3352|4152|1|1|1|Yoruba|Ìjàpá",
    "989|1089|7912|8712|1|1|2|Yoruba|nìyí.",
    "1125|1205|9000|9640|1|2|1|Yoruba|Ebi",
    "1225|1265|9800|10120|1|2|2|Yoruba|ń",
    "1285|1345|10280|10760|1|2|3|Yoruba|pa",
    "1355|1405|10840|11240|1|2|4|Yoruba|á.",
  ]
  with_book(hungry_tortoise(), turns.join("\n"), () => {
    expect_outputs("", rows, [('.', 399), ('B', 128), ('.', 450), ('B', 128), ('D', 352)])
  })
}

test "a place is forgotten once another page settles, even if it's just a picture" with scenarios {
  turns: List<Text> = ["0 turn 1", "600 turn 3", "1000 turn 1", "1500 turn 2"]
  rows: List<Text> = [
    "419|479|3352|3832|1|1|1|English|This",
    "499|559|3992|4472|1|1|2|English|is",
    "579|649|4632|5192|1|1|3|English|Tortoise.",
    "1419|1479|11352|11832|1|1|1|English|This",
    "1499|1549|11992|12392|1|1|2|English|is",
    "1919|1999|15352|15992|2|1|1|English|Buy",
    "2019|2139|16152|17112|2|1|2|English|yams.",
  ]
  with_book(hungry_tortoise(), turns.join("\n"), () => {
    expect_outputs("", rows, [
      ('.', 399),
      ('A', 250),
      ('.', 750),
      ('A', 150),
      ('.', 350),
      ('E', 256),
    ])
  })
}

test "a place is kept for 3,000 ms after the drop, and not for 3,001" with scenarios {
  turns: List<Text> = ["0 turn 1", "500 close", "3150 turn 1", "3700 close", "6351 turn 1"]
  rows: List<Text> = [
    "419|479|3352|3832|1|1|1|English|This",
    "499|549|3992|4392|1|1|2|English|is",
    "3549|3609|28392|28872|1|1|2|English|is",
    "3629|3749|29032|29992|1|1|3|English|Tortoise.",
    "6770|6830|54160|54640|1|1|1|English|This",
    "6850|6910|54800|55280|1|1|2|English|is",
    "6930|7050|55440|56400|1|1|3|English|Tortoise.",
    "7102|7162|56816|57296|1|2|1|English|He",
    "7182|7242|57456|57936|1|2|2|English|is",
    "7262|7402|58096|59216|1|2|3|English|hungry.",
  ]
  with_book(hungry_tortoise(), turns.join("\n"), () => {
    expect_outputs("", rows, [
      ('.', 399),
      ('A', 150),
      ('.', 3000),
      ('A', 200),
      ('.', 3001),
      ('A', 352),
      ('C', 352),
    ])
  })
}

test "a page that had ended is only read again if she comes back too late" with scenarios {
  turns: List<Text> = ["0 turn 2", "700 close", "800 turn 2", "1300 close", "1500 turn 2"]
  rows: List<Text> = [
    "419|499|3352|3992|2|1|1|English|Buy",
    "519|639|4152|5112|2|1|2|English|yams.",
    "1919|1999|15352|15992|2|1|1|English|Buy",
    "2019|2139|16152|17112|2|1|2|English|yams.",
  ]
  with_book(hungry_tortoise(), turns.join("\n"), () => {
    expect_outputs("--keep 500", rows, [('.', 399), ('E', 256), ('.', 1244), ('E', 256)])
  })
}

test "a drop cuts off a touched word for good, and each drop keeps the story's place"
    with scenarios {
  turns: List<Text> = [
    "0 turn 1",
    "600 touch 1 2 3 English",
    "620 close",
    "700 touch 1 1 1 English",
    "720 turn 1",
    "1330 close",
    "1400 turn 1",
  ]
  rows: List<Text> = [
    "419|479|3352|3832|1|1|1|English|This",
    "499|559|3992|4472|1|1|2|English|is",
    "579|600|4632|4800|1|1|3|English|Tortoise.",
    "600|669|4800|5352|1|2|3|English|hungry.",
    "1119|1239|8952|9912|1|1|3|English|Tortoise.",
    "1291|1351|10328|10808|1|2|1|English|He",
    "1371|1379|10968|11032|1|2|2|English|is",
    "1799|1859|14392|14872|1|2|2|English|is",
    "1879|2019|15032|16152|1|2|3|English|hungry.",
  ]
  with_book(hungry_tortoise(), turns.join("\n"), () => {
    expect_outputs("", rows, [
      ('.', 399),
      ('A', 201),
      ('C', 69),
      ('.', 450),
      ('A', 172),
      ('C', 88),
      ('.', 420),
      ('C', 272),
    ])
    expect run_command(play).stderr.lines()[0]
      == "Ignored the touch at 700 ms, as page 1 wasn't open."
  })
}

test "with --keep 0, a page that's dropped is read from its top" with scenarios {
  turns: List<Text> = ["0 turn 2", "500 sensor 2 off", "560 sensor 2 on"]
  rows: List<Text> = [
    "419|499|3352|3992|2|1|1|English|Buy",
    "519|549|4152|4392|2|1|2|English|yams.",
    "979|1059|7832|8472|2|1|1|English|Buy",
    "1079|1199|8632|9592|2|1|2|English|yams.",
  ]
  with_book(hungry_tortoise(), turns.join("\n"), () => {
    expect_outputs("--keep 0", rows, [('.', 399), ('E', 150), ('.', 410), ('E', 256)])
  })
}

test "after a switch while she's away, a page that had ended reads its last sentence"
    with scenarios {
  turns = "0 turn 1\n2000 close\n2500 language Yoruba\n3000 turn 1"
  rows = first_sentence_rows + [
    "1079|1519|8632|12152|1|2|1|English|Tortoise.",
    "3459|3699|27672|29592|1|2|1|Yoruba|Ebi",
    "3739|4049|29912|32392|1|2|2|Yoruba|ń",
  ]
  with_book(two_sentences(), turns, () => {
    expect_outputs("", rows, [('.', 399), ('A', 640), ('C', 512), ('.', 1848), ('D', 704)])
  })
}

test "after a switch there and back while she's away, her sentence starts again" with scenarios {
  turns = "0 turn 1\n800 close\n1200 language Yoruba\n1300 language English\n2000 turn 1"
  rows: List<Text> = [
    "499|699|3992|5592|1|1|1|English|This",
    "749|849|5992|6792|1|1|2|English|is",
    "2499|2699|19992|21592|1|1|1|English|This",
    "2749|2999|21992|23992|1|1|2|English|is",
    "3079|3519|24632|28152|1|2|1|English|Tortoise.",
  ]
  with_book(two_sentences(), turns, () => {
    expect_outputs("", rows, [('.', 399), ('A', 450), ('.', 1550), ('A', 640), ('C', 512)])
  })
}

test "a second sensor that comes on drops the page, which carries on once it's alone again"
    with scenarios {
  second_page = """
    page 2
    sentence
    sample English C
    20 200 Buy
    240 480 yams.
    sample Yoruba D
    20 180 Ra
    220 460 iṣu.
    """
  book = book_of_tones(one_sentence().text + second_page, [640, 576, 512, 512])
  rows: List<Text> = [
    "499|699|3992|5592|1|1|1|English|This",
    "749|849|5992|6792|1|1|2|English|is",
    "1399|1649|11192|13192|1|1|2|English|is",
  ]
  with_book(book, "0 turn 1\n800 sensor 2 on\n1000 sensor 2 off", () => {
    expect_outputs("", rows, [('.', 399), ('A', 450), ('.', 550), ('A', 290)])
  })
}

test "a place is never kept if --keep is below the settling time" with scenarios {
  turns = "0 turn 1\n800 sensor 1 off\n850 sensor 1 on\n1700 close flicker 30"
  rows: List<Text> = [
    "499|699|3992|5592|1|1|1|English|This",
    "749|849|5992|6792|1|1|2|English|is",
    "1349|1549|10792|12392|1|1|1|English|This",
    "1599|1779|12792|14232|1|1|2|English|is",
  ]
  with_book(one_sentence(), turns, () => {
    expect_outputs("--keep 399", rows, [('.', 399), ('A', 450), ('.', 400), ('A', 530)])
  })
}
