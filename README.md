# Talking Picture Book

Try a bilingual sound book before you build it. Give the simulator your pages, samples and word timings, and a script of what a child does. It debounces the page sensors, narrates from bit-packed cue tables, and writes what the child would hear and which words would light up.

    stet build -o talking-book
    python3 demo/make_samples.py
    ./talking-book demo demo/turns.txt --sound story.wav > timeline.tsv

The demo is a story in English and Yoruba, with drum beats standing in for the voices.

## The book
A book is a folder with its samples and a `book.txt`, in UTF-8:

    languages English Yoruba

    page 1
      sentence
        sample English samples/en-1-1.wav
          100 350 This
          400 600 is
          650 1250 Tortoise.
        sample Yoruba samples/yo-1-1.wav
          100 850 Ìjàpá
          900 1400 nìyí.

- Pages are numbered from 1, and have any number of sentences. A page with none is just a picture.
- Each sentence has a sample in each language, in the order of the first line. A language's name is one word.
- A word's times are its start and end, in milliseconds from the start of its sample. Words go in order and can't overlap.
- Samples are PCM WAV files of 8, 16, 24 or 32 bits, at 1000 Hz or more. They all need the same format, which the output then has too.
- Here and in a script, indentation, blank lines and lines that start with `#` are ignored.

## The script
Each line is a time in milliseconds and an action, in order of time. The book starts shut, in its first language, and the run ends when the script is over and the book has fallen silent.

| Line | What happens |
|-|-|
| `0 turn 2` | Page 2's sensor goes on, and all the others go off. |
| `900 turn 4 flicker 60` | The same, but for 60 ms the sensors swing between the new page and the old one, every 3 ms. |
| `1500 sensor 4 off` | One sensor goes `on` or `off`, for a glitch or a recorded trace. |
| `1520 language Yoruba` | The language switch is set. |
| `5000 close` | Every sensor goes off. This can `flicker` too. |

The sensors show a page when its own is the only one on. Once they've shown it for 400 ms without a break (`--settle MS`), it's read from the top. Once they haven't shown it at all for 50 ms (`--release MS`), it goes quiet.

## What comes out
The sound goes to the `--sound` file. The timeline goes to standard output, with a tab-separated line for each time that a word is lit:

    on_ms  off_ms  on_frame  off_frame  page  sentence  word  language  text
    559    809     4472      6472       1     1         1     English   This

The frames are exact positions in the sound, and `off_frame` is the first dark one. Standard error says how much memory the book needs: the demo's cues take 256 bytes. Between calls, the firmware keeps 128 bytes for any book, in a 64-bit build. An hour of a 300-page book takes about a tenth of a second to simulate.

The exit code is 1 for a mistake in the book or the script, 2 for a wrong option or a file that can't be read, and 3 if the output can't be written.

## What's proved
These hold of the firmware (src/device.stet and what it calls), for every book and every series of sensor readings.
- The packed cue tables give back exactly the positions and timings that they were made from.
- Every frame that's played while a word is lit belongs to that word, and no frame of a word is played while it's dark.
- After a language switch on an open page, the next sound is the first frame of the matching sentence.
- A page is only heard if the sensors have shown it for the whole settling time without a break, and have also shown it within the release time.
- A page that settles is chosen at once, and a flicker that's shorter than both waits doesn't stop or restart it.
- The narrator reads its page to the end, and skips or repeats nothing unless the page or the language changes.
- Polling and playing never allocate memory.

## What's only tested
- Reading the book, the script and the samples, the simulated sensors and clock, and writing the sound and the timeline. Whole runs on generated books are compared with a plain model, frame by frame, and an hour's sound is rebuilt from its timeline alone.
- That the sound never replaces an input, and that a crash or a failing disk leaves the old sound file or the new one.
- The sizes of the cue tables and the working memory.

Indexes and sums that aren't proved safe are checked at run time.
