# Reviews

## 2027-01-08, at ed70f10
I found three small bugs, all in handling files, and none in what's heard or lit.

### What I tried
- 6,000 random books and scripts, against a separate frame-by-frame model in Python. They mixed flickers, stuck sensors, switches, touches and returns, at the edges of each wait, in six rates and every depth. The sound, the timeline and the ignored touches all matched.
- Samples that are cut short, doubled, nested in another's chunk, extensible or of mixed formats. Words that look like keywords, comments or timings, odd spaces, UTF-16, a book pasted twice, huge times and odd option values.
- Links to the book, its samples, the script and the sound. Closed and full outputs, a limit on file size, the timeline piped back in as a script, six runs saving one file at once, and signals during a save.
- An hour of a 300-page book in 44.1 kHz stereo, a sensor trace of 3.6 million lines and a million ignored touches (each under 3 s), and a sound within a second of 4 GiB (15 s).

### Bugs, worst first
Each starts from the demo, after `python3 demo/make_samples.py`.

1. **Messages are written into an input.**
   - Input: `./talking-book demo demo/turns.txt --sound story.wav 2>> demo/turns.txt`, or the same with `>> demo/turns.txt 2>&1`.
   - Right: the script stays as it was. NOTES.md's rule 7 says that a run never damages the files that it reads, and `>> demo/turns.txt` alone is refused for that reason.
   - Seen: the first exits 0 and adds the memory report to the script, so the next run fails with `turns.txt:14: expected a time in whole milliseconds`. The second exits 2, but adds its refusal to the script.
2. **A file that the run prints its messages to is replaced by the sound.**
   - Input: the script `0 turn 1`, `5 touch 1 1 1 English`, with `--sound story.wav 2> story.wav`.
   - Right: a refusal. README.md says that the `--sound` file is spared, and the run refused, if the run "prints to it".
   - Seen: exit 0. The line about the ignored touch and the memory report are both lost.
3. **A sample inside the book's folder is refused as being outside it.**
   - Input: in book.txt, name the first sample `samples/../samples/en-1-1.wav`. Or give its full path through a link to the book's folder, and name the book by that link too.
   - Right: the book plays. NOTES.md only asks that a sample be inside the folder, and allows "another path or a symbolic link". Its full path without the link is accepted, and so is a link to `../take2.wav` from samples/.
   - Seen: exit 1, with `samples/../samples/en-1-1.wav isn't inside the book's folder`.

### For the owner to decide
- **Should a switch while she's away wake a page that had ended?** This is NOTES.md's open question. With `0 turn 1`, `5000 close`, `5500 language Yoruba`, `6000 turn 1`, a child who reopens the page to hear it in Yoruba gets only its last sentence. If she also switches back at 5600, she gets the last English one again. The ticket says that nothing more is read of a page that had ended.
- **Should Ctrl-C clean up?** Interrupting the save of `0 turn 1`, `200000000 close` left a hidden `.story.wav.….saving~` of 1 GB, though rule 7 says that a run changes no other file and never leaves half of the sound. An old sound is kept whole. The next save to that name removes the leftover, but a save to another name doesn't.
- **Should `book.txt` be allowed to be a link to a file elsewhere?** It's refused with exit 2, as a linked samples folder is. Both messages tell the editor to change package.stet.
- **Should a `--keep` below `--settle` be refused?** As NOTES.md says, it keeps nothing. `--keep 399` gives no warning, and a 60 ms thumb sends her back to the top.
- **Should a note after a word be refused?** `0 50 hi # note` lights the word `hi # note`, while a note after a script's line is a mistake.
- **Should README.md say what its half second is for?** The test of an hour's book is in 8 kHz mono. In 44.1 kHz stereo, with 950 MB of samples, it took 2.2 s.

I tried three other named gaps, and think them harmless. Two flickers that overlap can get a page read at `--settle 4`. A switch in the release time makes a finished page say part of a word. A run that would end in a WAV file's last millisecond is refused.

## 2027-01-08, second review, at 7ebe075
I found two more small bugs, both with links and both unlikely, and none in what's heard or lit. The code hasn't changed since the review above, so its bugs and questions still stand.

### What I tried
- 1,500 random books and scripts, each compared with a changed run and not with a model. `--keep 0` gave the same sound and timeline as the program from before that ticket (c82d060). Taking out the ignored touches changed nothing but the closing silence, and each of 14,161 rows held its own word's sound. Starting 300 of them 65 s later only put silence in front.
- The exit codes and timelines of the owner's 25 cases. All match, but for old case 13, which the ticket replaces.
- WAV files with recorders' extra chunks, missing padding, odd chunk orders and unfinished headers. Odd, long and non-UTF-8 file names, and one book inside another.
- `--sound` as a pipe, a device, a folder or a dangling link. Slow and non-blocking pipes, a deleted working folder, and links that are made during a run.
- A book with 4.5 GB of samples, played from beyond its first 4 GiB (7 s). Books of 100,000 pages, 200,000 words in a sentence or 20,000 samples, and a million switches (each within about 2 s).

### Bugs, worst first
Each starts from the demo, after `python3 demo/make_samples.py`.

1. **An input is overwritten if the `--sound` name becomes a link to it during the run.**
   - Input, with no story.wav there yet:

         mkfifo late
         ./talking-book demo late --sound story.wav &
         sleep 1
         ln -s demo/samples/en-1-1.wav story.wav
         cat demo/turns.txt > late

   - Right: a refusal with exit 2, as when the link is made first. NOTES.md's rule 7 says that a run never damages the files that it reads.
   - Seen: exit 0 with no warning, and the recording en-1-1.wav is replaced by the run's sound. It needs no pipe: the script `0 turn 1`, `268000000 close` was itself replaced, by a link made half a second into its run. An ordinary run is over too quickly for this to be likely.
2. **A sample inside the book's folder is refused if its link goes out of the folder and back in.**
   - Input: `mv demo/samples/en-1-1.wav demo/take.wav`, then `ln -s ../../demo/take.wav demo/samples/en-1-1.wav`, and play the demo.
   - Right: the book plays. NOTES.md only asks that a sample be inside the folder, and allows a symbolic link. Links to `../take.wav` and to its full path both work.
   - Seen: exit 2, with `access is denied` and advice to change package.stet. It's like bug 3 above, but here book.txt has an ordinary name, and the message and exit code differ.

### For the owner to decide
- **Should a worn sensor be able to silence a page with no warning?** NOTES.md names this gap. Take `0 turn 1`, with sensor 1 going off for 1 ms in every 300 until the book is shut a minute later. Nothing is read, and the run succeeds with an empty timeline. If the blips start at 2400, after a 60 ms thumb at 2100, the story stops partway through a word and never carries on. The same blips wouldn't have stopped a page that was open.
- **Should a WAV file with an unfinished header be played to its end?** A program that writes to a pipe can't go back to fill in the sizes. With both of en-1-1.wav's set to `0xffffffff`, the whole recording is refused as "cut short", though Python's `wave` reads all of it. With sizes that stop at 20,000 of its 24,800 bytes, as a recorder that crashed might leave them, the rest is dropped with no warning. That's only noticed if a word's times reach into it.
