# Reviews

## 2027-01-08, at ed70f10
I found three small bugs, all in handling files, and none in what's heard or lit.

### What I tried
- 6,000 random books and scripts, against a separate frame-by-frame model in Python. They mixed flickers, stuck sensors, switches, touches and returns, at the edges of each wait, in six rates and every depth. The sound, the timeline and the ignored touches all matched.
- Samples that are cut short, doubled, nested in another's chunk, extensible or of mixed formats. Words that look like keywords, comments or timings, odd spaces, UTF-16, a book pasted twice, huge times and odd option values.
- Links to the book, its samples, the script and the sound. Closed and full outputs, a limit on file size, the timeline piped back in as a script, six runs saving one file at once, and signals during a save.
- An hour of a 300-page book in 44.1 kHz stereo, a sensor trace of 3.6 million lines and a million ignored touches (each under 3 s), and a sound within a second of 4 GiB (15 s).

### Bugs, worst first
Each starts from the demo, after `python3 demo/make_samples.py`.

1. **Messages are written into an input.**
   - Input: `./talking-book demo demo/turns.txt --sound story.wav 2>> demo/turns.txt`, or the same with `>> demo/turns.txt 2>&1`.
   - Right: the script stays as it was. NOTES.md's rule 7 says that a run never damages the files that it reads, and `>> demo/turns.txt` alone is refused for that reason.
   - Seen: the first exits 0 and adds the memory report to the script, so the next run fails with `turns.txt:14: expected a time in whole milliseconds`. The second exits 2, but adds its refusal to the script.
2. **A file that the run prints its messages to is replaced by the sound.**
   - Input: the script `0 turn 1`, `5 touch 1 1 1 English`, with `--sound story.wav 2> story.wav`.
   - Right: a refusal. README.md says that the `--sound` file is spared, and the run refused, if the run "prints to it".
   - Seen: exit 0. The line about the ignored touch and the memory report are both lost.
3. **A sample inside the book's folder is refused as being outside it.**
   - Input: in book.txt, name the first sample `samples/../samples/en-1-1.wav`. Or give its full path through a link to the book's folder, and name the book by that link too.
   - Right: the book plays. NOTES.md only asks that a sample be inside the folder, and allows "another path or a symbolic link". Its full path without the link is accepted, and so is a link to `../take2.wav` from samples/.
   - Seen: exit 1, with `samples/../samples/en-1-1.wav isn't inside the book's folder`.

### For the owner to decide
- **Should a switch while she's away wake a page that had ended?** This is NOTES.md's open question. With `0 turn 1`, `5000 close`, `5500 language Yoruba`, `6000 turn 1`, a child who reopens the page to hear it in Yoruba gets only its last sentence. If she also switches back at 5600, she gets the last English one again. The ticket says that nothing more is read of a page that had ended.
- **Should Ctrl-C clean up?** Interrupting the save of `0 turn 1`, `200000000 close` left a hidden `.story.wav.….saving~` of 1 GB, though rule 7 says that a run changes no other file and never leaves half of the sound. An old sound is kept whole. The next save to that name removes the leftover, but a save to another name doesn't.
- **Should `book.txt` be allowed to be a link to a file elsewhere?** It's refused with exit 2, as a linked samples folder is. Both messages tell the editor to change package.stet.
- **Should a `--keep` below `--settle` be refused?** As NOTES.md says, it keeps nothing. `--keep 399` gives no warning, and a 60 ms thumb sends her back to the top.
- **Should a note after a word be refused?** `0 50 hi # note` lights the word `hi # note`, while a note after a script's line is a mistake.
- **Should README.md say what its half second is for?** The test of an hour's book is in 8 kHz mono. In 44.1 kHz stereo, with 950 MB of samples, it took 2.2 s.

I tried three other named gaps, and think them harmless. Two flickers that overlap can get a page read at `--settle 4`. A switch in the release time makes a finished page say part of a word. A run that would end in a WAV file's last millisecond is refused.
