// Touching a word.
import server/scenarios { run_command }
import /src/main { expect_outputs, expect_refusal, play, with_book }
import ./sample_books { hungry_tortoise, small_book_files }

test "a word that a touch cuts is read again, after the touched word and the pause" with scenarios {
  turns: List<Text> = ["0 turn 1", "529 touch 1 2 1 Yoruba"]
  rows: List<Text> = [
    "419|479|3352|3832|1|1|1|English|This",
    "499|529|3992|4232|1|1|2|English|is",
    "529|609|4232|4872|1|2|1|Yoruba|Ebi",
    "1109|1169|8872|9352|1|1|2|English|is",
    "1189|1309|9512|10472|1|1|3|English|Tortoise.",
    "1361|1421|10888|11368|1|2|1|English|He",
    "1441|1501|11528|12008|1|2|2|English|is",
    "1521|1661|12168|13288|1|2|3|English|hungry.",
  ]
  with_book(hungry_tortoise(), turns.join("\n"), () => {
    expect_outputs("", rows, [
      ('.', 399),
      ('A', 130),
      ('D', 80),
      ('.', 500),
      ('A', 252),
      ('C', 352),
    ])
  })
}

test "a touch can cut into a touched word or its pause, and a gap between words isn't repeated"
    with scenarios {
  turns: List<Text> = [
    "0 turn 1",
    "489 touch 1 2 3 English",
    "549 touch 1 2 3 English",
    "739 touch 1 1 1 English",
    "739 touch 1 1 2 Yoruba",
  ]
  rows: List<Text> = [
    "419|479|3352|3832|1|1|1|English|This",
    "489|549|3912|4392|1|2|3|English|hungry.",
    "549|689|4392|5512|1|2|3|English|hungry.",
    "739|839|5912|6712|1|1|2|Yoruba|nìyí.",
    "949|1009|7592|8072|1|1|2|English|is",
    "1029|1149|8232|9192|1|1|3|English|Tortoise.",
    "1201|1261|9608|10088|1|2|1|English|He",
    "1281|1341|10248|10728|1|2|2|English|is",
    "1361|1501|10888|12008|1|2|3|English|hungry.",
  ]
  with_book(hungry_tortoise(), turns.join("\n"), () => {
    expect_outputs("--pause 100", rows, [
      ('.', 399),
      ('A', 90),
      ('C', 200),
      ('.', 50),
      ('B', 100),
      ('.', 100),
      ('A', 262),
      ('C', 352),
    ])
  })
}

test "a switch ends a touched word or its pause, but acts before a touch at the same time"
    with scenarios {
  turns: List<Text> = [
    "0 turn 1",
    "449 touch 1 2 3 English",
    "499 language Yoruba",
    "755 touch 1 2 1 English",
    "900 language English",
    "1300 language Yoruba",
    "1300 touch 1 1 1 English",
  ]
  rows: List<Text> = [
    "419|449|3352|3592|1|1|1|English|This",
    "449|499|3592|3992|1|2|3|English|hungry.",
    "519|619|4152|4952|1|1|1|Yoruba|Ìjàpá",
    "639|739|5112|5912|1|1|2|Yoruba|nìyí.",
    "755|815|6040|6520|1|2|1|English|He",
    "920|980|7360|7840|1|1|1|English|This",
    "1000|1060|8000|8480|1|1|2|English|is",
    "1080|1200|8640|9600|1|1|3|English|Tortoise.",
    "1252|1300|10016|10400|1|2|1|English|He",
    "1300|1360|10400|10880|1|1|1|English|This",
    "1880|1960|15040|15680|1|2|1|Yoruba|Ebi",
    "1980|2020|15840|16160|1|2|2|Yoruba|ń",
    "2040|2100|16320|16800|1|2|3|Yoruba|pa",
    "2110|2160|16880|17280|1|2|4|Yoruba|á.",
  ]
  with_book(hungry_tortoise(), turns.join("\n"), () => {
    expect_outputs("", rows, [
      ('.', 399),
      ('A', 50),
      ('C', 50),
      ('B', 256),
      ('C', 60),
      ('.', 85),
      ('A', 352),
      ('C', 48),
      ('A', 60),
      ('.', 500),
      ('D', 352),
    ])
  })
}

test "a touch counts from the millisecond in which its page settles" with scenarios {
  turns: List<Text> = [
    "0 turn 1",
    "100 touch 1 1 1 English",
    "200 turn 2",
    "598 touch 2 1 1 English",
    "599 touch 2 1 2 Yoruba",
    "650 touch 1 1 1 English",
  ]
  rows: List<Text> = [
    "599|699|4792|5592|2|1|2|Yoruba|iṣu.",
    "819|899|6552|7192|2|1|1|English|Buy",
    "919|1039|7352|8312|2|1|2|English|yams.",
  ]
  with_book(hungry_tortoise(), turns.join("\n"), () => {
    expect_outputs("--pause 100", rows, [('.', 599), ('F', 100), ('.', 100), ('E', 256)])
    expect run_command("{play} --pause 100").stderr.lines()[..3] == [
      "Ignored the touch at 100 ms, as page 1 wasn't open.",
      "Ignored the touch at 598 ms, as page 2 wasn't open.",
      "Ignored the touch at 650 ms, as page 1 wasn't open.",
    ]
  })
}

test "a touched word lasts through a flicker, but is cut off when its page is dropped"
    with scenarios {
  turns: List<Text> = [
    "0 turn 1",
    "500 touch 1 2 3 English",
    "520 turn 2 flicker 20",
    "540 turn 1",
    "700 close",
    "720 touch 1 1 3 English",
    "800 turn 1",
  ]
  rows: List<Text> = [
    "419|479|3352|3832|1|1|1|English|This",
    "499|500|3992|4000|1|1|2|English|is",
    "500|640|4000|5120|1|2|3|English|hungry.",
    "720|749|5760|5992|1|1|3|English|Tortoise.",
    "1199|1259|9592|10072|1|1|2|English|is",
    "1279|1399|10232|11192|1|1|3|English|Tortoise.",
    "1451|1511|11608|12088|1|2|1|English|He",
    "1531|1591|12248|12728|1|2|2|English|is",
    "1611|1751|12888|14008|1|2|3|English|hungry.",
  ]
  with_book(hungry_tortoise(), turns.join("\n"), () => {
    expect_outputs("", rows, [
      ('.', 399),
      ('A', 101),
      ('C', 140),
      ('.', 80),
      ('A', 29),
      ('.', 450),
      ('A', 252),
      ('C', 352),
    ])
  })
}

test "a word can be touched after the page's end, and with no pause" with scenarios {
  turns: List<Text> = [
    "0 turn 2",
    "1000 touch 2 1 2 English",
    "1120 touch 2 1 2 English",
    "1400 language Yoruba",
    "1450 touch 2 1 1 English",
  ]
  rows: List<Text> = [
    "419|499|3352|3992|2|1|1|English|Buy",
    "519|639|4152|5112|2|1|2|English|yams.",
    "1000|1120|8000|8960|2|1|2|English|yams.",
    "1120|1240|8960|9920|2|1|2|English|yams.",
    "1420|1450|11360|11600|2|1|1|Yoruba|Ra",
    "1450|1530|11600|12240|2|1|1|English|Buy",
    "1530|1590|12240|12720|2|1|1|Yoruba|Ra",
    "1610|1710|12880|13680|2|1|2|Yoruba|iṣu.",
  ]
  with_book(hungry_tortoise(), turns.join("\n"), () => {
    expect_outputs("--pause 0", rows, [
      ('.', 399),
      ('E', 256),
      ('.', 345),
      ('E', 240),
      ('.', 160),
      ('F', 50),
      ('E', 80),
      ('F', 204),
    ])
  })
}

test "ignored touches are reported before the memory, if the run succeeds" with scenarios {
  with_book(small_book_files(), "0 touch 4 1 1 English\n0 turn 2\n12000 touch 1 2 1 Yoruba", () => {
    outcome = run_command(play)
    expect outcome.exit_code == 0
    expect outcome.stderr == """
      Ignored the touch at 0 ms, as page 4 wasn't open.
      Ignored the touch at 12000 ms, as page 1 wasn't open.
      The book needs 31 bytes of sound and 176 of cues, and 208 bytes of working memory.

      """
    message = "nowhere/out.wav: no such file or folder"
    expect_refusal("story turns --sound nowhere/out.wav", 3, message)
  })
}
