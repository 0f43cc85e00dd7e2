# Talking Picture Book

This program lets an editor try a bilingual sound book before it's built. You give it the book's pages, recordings and word timings, and a script of what a child does. It writes the sound that she would hear, and prints a timeline of the words that would light up.

## Try it
The demo is a story in English and Yoruba, with drum beats standing in for the voices. Build the program, and make the demo's recordings:

    stet build -o talking-book
    python3 demo/make_samples.py

Then play the book in demo/ with the script in demo/turns.txt:

    ./talking-book demo demo/turns.txt --sound story.wav

That saves the sound as story.wav, and prints this:

    on_ms	off_ms	on_frame	off_frame	page	sentence	word	language	text
    559	809	4472	6472	1	1	1	English	This
    859	1059	6872	8472	1	1	2	English	is
    1109	1709	8872	13672	1	1	3	English	Tortoise.
    2109	2659	16872	21272	1	2	1	English	Tortoise
    2709	2750	21672	22000	1	2	2	English	is
    2850	3300	22800	26400	1	2	1	Yoruba	Ebi
    3350	3550	26800	28400	1	2	2	Yoruba	ń
    3600	3850	28800	30800	1	2	3	Yoruba	pa
    3900	4650	31200	37200	1	2	4	Yoruba	Ìjàpá.
    6277	6477	50216	51816	4	1	1	Yoruba	Ó
    6527	6777	52216	54216	4	1	2	Yoruba	ra
    6827	7327	54616	58616	4	1	3	Yoruba	iṣu.
    The book needs 219,200 bytes of sound and 256 of cues, and 208 bytes of working memory.

The child switches to Yoruba at 2,750 ms, so the second sentence starts again in that language. She then flips past pages 2 and 3, which aren't read, and stops on page 4. To keep the timeline for a spreadsheet, add `> timeline.tsv` to the command.

## The book
A book is a folder with its recordings, which are called samples, and a `book.txt` in UTF-8:

    languages English Yoruba

    page 1
      sentence
        sample English samples/en-1-1.wav
          100 350 This
          400 600 is
          650 1250 Tortoise.
        sample Yoruba samples/yo-1-1.wav
          100 850 Ìjàpá
          900 1400 nìyí.

- Pages are numbered from 1, and have any number of sentences. A page with none is just a picture.
- Each sentence has a sample in each language, in the order of the first line. A language's name is one word.
- A word's times are its start and end, in milliseconds from the start of its sample. Words go in order and can't overlap. A word is the rest of its line, even with a `#` in it, and a sample may have no words.
- Samples are PCM WAV files of 8, 16, 24 or 32 bits, at 1000 Hz or more. They have to be inside the book's folder, and all in the same format, which the output then has too.
- Here and in a script, indentation, blank lines and lines that start with `#` are ignored. Nothing is quoted, and any kind of line ending will do.

## The script
Each line is a time in milliseconds and an action, in order of time. The book starts shut, in its first language, and the run ends when the script is over and the book has nothing left to play.

| Line | What happens |
|-|-|
| `0 turn 2` | Page 2's sensor goes on, and all the others go off. |
| `900 turn 4 flicker 60` | The same, but for 60 ms the sensors swing between the new page and the old one, every 3 ms. |
| `1500 sensor 4 off` | One sensor goes `on` or `off`, for a glitch or a recorded trace. |
| `1520 language Yoruba` | The language switch is set. |
| `3000 touch 1 2 4 Yoruba` | On page 1, in sentence 2, the fourth Yoruba word is touched. These are the timeline's numbers, and the book has to have that word. |
| `5000 close` | Every sensor goes off. This can `flicker` too. |

The sensors show a page when its own is the only one on. Once they've shown it for 400 ms without a break (`--settle MS`), it has *settled*, and is read from the top unless she has come straight back to it. Once they haven't shown it at all for 50 ms (`--release MS`), it's *dropped* and goes quiet. A page is *open* from when it settles until it's dropped or another settles. Each wait can be from 4 to 65,535 ms, since a shorter one couldn't hide a flicker.

### Coming straight back
If a page settles again at most 3,000 ms (`--keep MS`, from 0 to 65,535) after the millisecond in which it was dropped, and no other page has settled in between, the story carries on where it stopped, or from the start of a word that was cut. If the page had ended, nothing more is read. A page that's just a picture counts as another page, and each drop starts the count afresh. The settling time counts too, so with a `--keep` below `--settle`, such as 0, every page is read from its top, with no warning.

A switch while she's away moves her place to the start of the matching sentence, as it would on an open page, even one that had ended. A run doesn't wait for a page that might come back.

### Touching a word
A touch counts if its page is open, even if it's flickering, in its release time or read to its end. The sensors and the switch act first in each millisecond, and then only its last touch.

Whatever is playing stops, and the word is said and lit in the language that the line names, with a row of its own in the timeline. After a pause of 500 ms (`--pause MS`, from 0 to 65,535, rounded up to whole frames), the story carries on where it stopped, or from the start of a word that was cut. If the page had ended, there's no pause and nothing more is read.

During the word or the pause:
- Another touch that counts starts its word at once, and the story keeps its place.
- A switch ends it, and goes to the match of the story's own sentence.
- If the page is dropped or another settles, the word is cut off and the pause ends. Neither comes back, but the story's own place is kept if she comes straight back.

A touch on a page that isn't open changes nothing, and the run still succeeds. Standard error gets a line before the memory report, such as `Ignored the touch at 598 ms, as page 2 wasn't open.`

## What comes out
The sound goes to the `--sound` file. **Any file of that name is replaced without asking,** even a spare recording in the book's folder. But if the run reads that file or prints to it, the run is refused.

The timeline goes to standard output, with a tab-separated row for each time that a word is lit. A frame is one instant of sound, so the frames are exact positions in the sound, and `off_frame` is the first dark one.

A word or a language's name that has a straight double quote is printed between double quotes, with its own doubled, as a spreadsheet expects. So `"I` becomes `"""I"`. No other field is quoted.

Standard error says how much memory the real book would need. Its cues are the word timings, packed into tables of bits. Its working memory is what the firmware keeps between calls, which is 208 bytes for any book in a 64-bit build.

The exit code is 1 for a mistake in the book or the script, 2 for a wrong option or a file that can't be read, and 3 if the output can't be written.

An hour of a 300-page book takes under half a second to simulate in 8 kHz mono, and about a second in 44.1 kHz stereo, both at 16 bits.

## What's proved
These hold for every book, script and choice of options, however large the book or long the run. They start from the book and the script as they were read, and end at the bytes that are handed over to be saved or printed. Reading and saving are only tested. The first three groups are stated in src/rules.stet.

**Pages**
- A page opens as soon as the sensors have shown it for the whole settling time without a break, and is dropped as soon as it has been gone for the release time. A page and its touched words are only heard while it's open.
- A page starts at its top, unless she has come straight back to that very page.
- A page that starts at its top is read once, in order and with no gaps, for as long as it stays open and she neither switches nor touches one of its words.
- While the sensors swing between two pages in a flicker, no page opens and neither of the two is dropped. The exception is the first 3 ms, if the sensors weren't on the old page just before, as when one flicker cuts into another. The last 3 ms can also count toward the wait that follows.

**Languages and lights**
- Only a touched word is ever heard in the language that the switch isn't set to.
- A switch goes to the start of the sentence that matches the last one that the story was in, even if the page had ended. It does so at once, unless a touch counts in the same millisecond, or the page has been dropped and has yet to come straight back.
- A word is lit only while its own sound is playing, and for all of that time. That goes for touched words too.

**Touches and coming straight back**
- A touch that counts has its word said at once and in full, and then nothing is heard for the length of the pause. Only another such touch, a switch, a drop or another page's opening cuts them short. The word and the pause don't come back after a drop.
- Touches and coming straight back never skip any of the story, however often she does them. Unless she switches, all that's repeated is a word that was cut, and nothing more is read of a page that has ended.
- While a page is open, its story only ever waits for a touched word and its pause, and the run doesn't end before the story does.

**The simulator**
- The sensors, flickers, switch and touches do just what the script says, at the time that it says (src/inputs.stet).
- A run plays exactly what a frame-by-frame statement of the rules gives (src/session.stet).
- A run ends just when the script is over, the sensors are at rest and the book has nothing left to play. Nothing more would have been heard after that.
- The touches that are listed as ignored are just those whose pages weren't open, in order. Only a millisecond's last touch is considered. Printing the list is only tested.
- Playing a script always ends, and never crashes. It only gives up if the sound would reach the last millisecond that a WAV file can hold. How much a file can hold is only tested.
- The packed cue tables give back exactly the positions and timings that they were made from.
- The firmware never allocates memory to poll, to play or to take a touch.

**The sound, the timeline and the script**
- The sound is the frames that were played, each at its own time, with silence elsewhere. Only the WAV header and padding are added.
- A run that succeeds prints the timeline's heading and rows to standard output, and nothing else. The rows cover just the times that words were lit, and give each word and language, quoted as above.
- A script that's accepted is in order of time, and names only pages and words that the book has. Every line that's found in it becomes an event. Finding the lines is only tested.

**Your files**
- A run saves no file but the `--sound` file, and saves nothing unless the book and the script have been read and played. You only get a timeline if the sound was saved.
- A run won't play from a file that the system says, just before it's read, is the `--sound` file, or the file that the timeline or the messages go to. Finding where those two go is only tested.
- The sound isn't saved if, once the script has been played, the system says that it would replace one of those two files or a file on the run's list of inputs. That the list has every input, and still knows one that has moved, is only tested.
- The program prints no message, except about a wrong option, if a search finds that it would go into one of your inputs. That search is only tested.
- A sample is only read by a path that the system confines to the book's folder. Which paths are accepted, and which file each leads to, is only tested.

## What's only tested
- Tests check that the book, the script and the samples are read as they were meant, and that mistakes are refused. Whole runs on small generated books are compared with a plain model, and on a 300-page book an hour's sound is rebuilt from its timeline alone.
- They check that an ordinary reader of tab-separated files gets back each row, that a word that's lit without a break gets just one row, and that a touched word gets its own.
- They check that the bytes reach the disk and standard output unchanged. No proof would see `put` in src/output.stet change a byte of the sound, or the call of `io.save_with` in src/main.stet add one.
- They check that a link or a redirect to a run's own file is recognized, and that a crash or a failing disk leaves the old sound file or the new one.
- They check the WAV header and padding, the timeline's heading, the options, the messages, the exit codes and the memory sizes.

Reading the inputs, building the cue tables and writing the outputs aren't proved never to crash. A bad index or an overflow there would stop the run, and not go unnoticed.

## Links, redirects and other rare cases
A sample's path may have `..` and links, so long as it stays inside the book's folder at every step. Any way out is a mistake, even if it comes back in, as `../demo/take.wav` does.

A run is refused if standard output or standard error goes to the `--sound` file or to an input. If standard error goes to an input, the run exits 2 and **prints nothing at all,** unless an option is wrong. Nothing can save a file that the shell's `>` or `2>` has already emptied.

A run that's killed while saving can leave a hidden, unfinished copy beside the `--sound` file.

NOTES.md has the finer rules, such as those for full paths and for links that are made during a run.
