# Talking Picture Book

Try a bilingual sound book before you build it. Give the simulator your pages, samples and word timings, and a script of what a child does. It debounces the page sensors, narrates from bit-packed cue tables, and writes what the child would hear and which words would light up.

    stet build -o talking-book
    python3 demo/make_samples.py
    ./talking-book demo demo/turns.txt --sound story.wav > timeline.tsv

The demo is a story in English and Yoruba, with drum beats standing in for the voices.

## The book
A book is a folder with its samples and a `book.txt`, in UTF-8:

    languages English Yoruba

    page 1
      sentence
        sample English samples/en-1-1.wav
          100 350 This
          400 600 is
          650 1250 Tortoise.
        sample Yoruba samples/yo-1-1.wav
          100 850 Ìjàpá
          900 1400 nìyí.

- Pages are numbered from 1, and have any number of sentences. A page with none is just a picture.
- Each sentence has a sample in each language, in the order of the first line. A language's name is one word.
- A word's times are its start and end, in milliseconds from the start of its sample. Words go in order and can't overlap.
- Samples are PCM WAV files of 8, 16, 24 or 32 bits, at 1000 Hz or more. They all need the same format, which the output then has too.
- Here and in a script, indentation, blank lines and lines that start with `#` are ignored. Any line ending will do: LF, CR LF, CR, or one of Unicode's others.

## The script
Each line is a time in milliseconds and an action, in order of time. The book starts shut, in its first language, and the run ends when the script is over and the book has nothing left to play.

| Line | What happens |
|-|-|
| `0 turn 2` | Page 2's sensor goes on, and all the others go off. |
| `900 turn 4 flicker 60` | The same, but for 60 ms the sensors swing between the new page and the old one, every 3 ms. |
| `1500 sensor 4 off` | One sensor goes `on` or `off`, for a glitch or a recorded trace. |
| `1520 language Yoruba` | The language switch is set. |
| `3000 touch 1 2 4 Yoruba` | On page 1, in sentence 2, the fourth Yoruba word is touched. These are the timeline's numbers, and the book has to have that word. |
| `5000 close` | Every sensor goes off. This can `flicker` too. |

The sensors show a page when its own is the only one on. Once they've shown it for 400 ms without a break (`--settle MS`), it's read from the top, unless she has come straight back to it. Once they haven't shown it at all for 50 ms (`--release MS`), it's dropped and goes quiet. Each wait can be from 4 to 65,535 ms, since a shorter one couldn't hide a flicker.

### Coming straight back
If a page settles again at most 3,000 ms (`--keep MS`, from 0 to 65,535) after the millisecond in which it was dropped, and no other page has settled in between, the story carries on where it stopped, or from the start of a word that was cut. If the page had ended, nothing more is read. A page that's just a picture counts as another page, and each drop starts the count afresh. With `--keep 0`, every page is read from its top.

A switch while she's away moves her place to the start of the matching sentence, as it would on an open page, even one that had ended. A run doesn't wait for a page that might come back.

### Touching a word
A touch counts if its page is open: it has settled and hasn't been dropped since, even if it's flickering, in its release time or read to its end. The sensors and the switch act first in each millisecond, and then its last touch. Any other touch in that millisecond isn't seen.

Whatever is playing stops, and the word is said and lit in the language that the line names, with a row of its own in the timeline. After a pause of 500 ms (`--pause MS`, from 0 to 65,535, rounded up to whole frames), the story carries on where it stopped, or from the start of a word that was cut. If the page had ended, there's no pause and nothing more is read.

During the word or the pause:
- Another touch that counts starts its word at once, and the story keeps its place.
- A switch ends it, and goes to the match of the story's own sentence.
- If the page is dropped or another settles, the word is cut off and the pause ends. Neither comes back, but the story's own place is kept if she comes straight back.

A touch on a page that isn't open changes nothing, and the run still succeeds. Standard error gets a line before the memory report, such as `Ignored the touch at 598 ms, as page 2 wasn't open.`

## What comes out
The sound goes to the `--sound` file. **Any file of that name is replaced without asking,** even a spare recording in the book's folder. It's only spared if the run reads it or prints to it, and then the run is refused.

The timeline goes to standard output, with a tab-separated line for each time that a word is lit:

    on_ms  off_ms  on_frame  off_frame  page  sentence  word  language  text
    559    809     4472      6472       1     1         1     English   This

A word or a language's name that has a straight double quote is printed between double quotes, with its own doubled, as a spreadsheet expects. So `"I` becomes `"""I"`. No other field is quoted. Books and scripts are written with no quoting.

The frames are exact positions in the sound, and `off_frame` is the first dark one. Standard error says how much memory the book needs: the demo's cues take 256 bytes. Between calls, the firmware keeps 208 bytes for any book, in a 64-bit build. An hour of a 300-page book takes under half a second, from reading its samples to saving the sound.

The exit code is 1 for a mistake in the book or the script, 2 for a wrong option or a file that can't be read, and 3 if the output can't be written.

## What's proved
These hold for every book, script, pause, keep time and pair of waits, however large the book or long the run. They start from the book and the script as they were read.

**What the child hears** (src/rules.stet)
- A page, or a touched word on it, is only heard if the sensors showed it for the whole settling time without a break, and since then it has never been gone for the release time and no other page has settled. Having settled on an earlier visit isn't enough.
- While the sensors swing in a flicker, no page opens, and neither of the two pages is dropped. That leaves out the first swing if the sensors weren't showing the old page just before it, as when one flicker cuts into another. A swing can also add its 3 ms to steady readings that follow it.
- What's heard is in the language that the switch is set to in that millisecond, unless it's a frame of a touched word, at its own time after the touch.
- After a switch on a page that has been heard and is still open, the next frame is the first of the sentence that matches the last one that the story was in. That's so during a flicker, in the release time, after the page has ended, and during a touched word or its pause. Only a touch that counts in the switch's own millisecond puts that frame off.
- A page opens as soon as it settles, and starts at its top unless she has come straight back to that very page. From its top, while it stays open, the language stays the same and no touch counts, it's read once, with nothing skipped or repeated and no gaps.
- From the first frame of a touch that counts, its word is heard from start to end, and nothing more is heard for the length of the pause. Only another such touch, a switch or the page's going cuts them short, and neither comes back after a drop.
- Neither touches nor coming straight back cost any of the story, however often she does them. It starts at the page's top, or after a switch at the matching sentence, even if she was away when she switched. While her place is kept and the switch stays as it is, each of its frames is followed by the next, or by the start of its word if a touch or a drop cut that word, and nothing follows the last. While its page is open, it only ever waits for a touched word and its pause, and the run doesn't end while any of it is left.
- Every frame that's played while a word is lit belongs to that word, and no frame of a word is played while it's dark. That goes for touched words too.

**The simulator**
- Each page's sensor, each flicker, the language switch and each touch do just what the script says, at the time that it says (src/inputs.stet).
- A run plays exactly the frames that a frame-by-frame statement of the rules gives (src/session.stet). It ends just when the script is over, the sensors have settled and the book has nothing left to play, and nothing more would have been heard.
- A run lists as ignored just the touches that were seen while their pages weren't open, in order. Printing them is only tested.
- The run itself always ends and never panics. It's only refused as too long if it isn't over before a WAV file's last millisecond.
- The packed cue tables give back exactly the positions and timings that they were made from.
- The firmware's polling, playing and taking a touch never allocate memory.

**The files**
- Between its header and its padding, the sound is the frames that were played, each at its own time, with silence elsewhere. The sound's writer runs once, and gives out no byte beyond those, the header and the padding.
- A run that succeeds prints the timeline's heading, a row for each stretch of a lit word that the run logged, and nothing else. Each row has that stretch's times, and its word and language, quoted as above.
- A script that's accepted has an event for each line that was found in it, in order of time, and names only pages and words that the book has. Finding the lines is only tested.
- No file is read until the system has said that it isn't the `--sound` file. That's the only file that's saved, and only once the book and the script have been read and the run has succeeded. The timeline is printed after that.

## What's only tested
- That the book, the script and the samples are read as they were meant: which page, time, word and sound each line gives, and which mistakes are refused. Whole runs on small generated books are compared with a plain model, from the text to the output's bytes. Large books and scripts have tests of their own, and an hour's sound is rebuilt from its timeline alone, with touches, with drops and with neither.
- That an ordinary reader of tab-separated files gets back each row, with its word and language as the book spells them.
- The WAV header and padding, the wording of the timeline's heading, and that a word that's lit without a break gets one row and not several, and a touched word a row of its own.
- Two lines that hand the sound on: `put` in src/output.stet, whose bytes are only counted, and the call of `io.save_with` in src/main.stet. No proof would see the first change a byte, or the second add one. A test would, unless it only happened for a rare input.
- That the bytes reach the disk and standard output, that a link to an input is recognized, that the timeline isn't sent into an input or the sound's file, and that a crash or a failing disk leaves the old sound file or the new one.
- The options, their defaults, the messages and the exit codes.
- The sizes of the cue tables and the working memory.

In reading the inputs, building the cue tables and writing the outputs, indexes and sums that aren't proved safe are checked at run time.
