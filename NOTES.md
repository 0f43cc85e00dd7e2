# Notes

## Open questions
None.

## Rules that must always hold
1. A word is lit only while its own sound is playing, and for all of that time.
2. Switching languages resumes at the start of the matching sentence. That's at once, unless a touch counts in the same millisecond, or the page has been dropped and has yet to come straight back. Only a touched word is ever heard in the language that the switch isn't set to.
3. A page that's merely flipped past is never read aloud.
4. A flicker never stops or restarts the story, but a page that has been left goes quiet.
5. A page that's left open is read once from its top or its kept place, in order, just as it was recorded, unless a touch counts on it.
6. The book plays in a small, fixed amount of working memory, however long the story is.
7. A run never changes a file that it reads, whether by its sound, its timeline or its messages. It saves no file but the `--sound` file, and never leaves half a sound under that name.
8. A reader that follows the usual quoting rule gets one row of nine fields for each time that a word is lit, with the word and its language exactly as the book spells them.
9. With any waits that are accepted, the swings of a single flicker never get a page read, and never stop one.
10. Touches never cost the child any of the story. While the page and the switch stay as they are, she hears all of it in order, and it repeats nothing but a word that a touch cut.
11. A touched word is heard only while its page is open, and is lit only while its own sound plays.
12. Coming straight back never skips any of the story. That's when a page settles again at most `--keep` ms after the millisecond in which it was dropped, and no other page has settled in between.
13. A place is only ever kept for the page that she left. Any other page starts at its top.
14. No sample is ever read from outside the book's folder.

## Other rules
- A page is "merely flipped past" until it has lain open for the settling time, which is 400 ms unless `--settle` changes it. A sensor that never stays steady for that long never gets its page read, and a worn one gets no warning.
- The sensors and the switch are polled at the start of each millisecond, after all of that millisecond's events. So a page that's turned to at 0 is first heard at 399, on its 400th poll, and events that undo each other at the same time do nothing but end a flicker.
- A page that has been left carries on until its release time is up, or another page settles. Its word goes dark on the frame at which its sound is cut off.
- A page that's opened again too late, or after another has settled, is read from its top, in whichever language the switch is set to.
- The settling time counts toward `--keep`. So a place is never kept if `--keep` is less than `--settle`, and there's no warning of that.
- A switch while she's away brings her back to the start of the matching sentence, even after the page's end or a switch there and back. It doesn't change how long her place is kept.
- A sentence follows the last with no pause, so any pause belongs in the samples. A switch that falls exactly between two sentences repeats the earlier one.
- A switch after a page's end reads that page's last sentence in the new language.
- A switch acts at once on a page that's in its release time, as the book can't yet know whether that page is coming back. So a finished page that's being turned away may say part of a word.
- Each sentence has just one match in the other language. Where a translation takes two sentences, the editor puts both in one sample.
- The language switch doesn't flicker, and choosing the language that's already set does nothing.
- A language's name has to match in case and accents, but not in how its accents were typed. The timeline spells it as the book's first line does.
- A `turn`, `close` or `sensor` line ends any flicker that's still going on. A `language` or `touch` line doesn't.
- A flicker's swings count like any other reading. So one that's cut short by a turn back to the old page can give that page a start of up to 3 ms.
- `--settle` and `--release` are from 4 to 65,535 ms, as each has to outlast a flicker's 3 ms swing, and the firmware counts them in 16 bits.
- A touch acts after its millisecond's poll, wherever its line is among that millisecond's. So it counts in the millisecond in which its page settles, and not in the one in which it's dropped.
- Of several touches in one millisecond, the earlier ones are neither played nor reported, even if the last is ignored.
- A touch or a drop only sends the story back if some of a word has been heard and some hasn't. In a gap, or just as a word starts or ends, the story keeps its exact frame.
- A page has ended once its last sample has, and not its last word. So a touch in that sample's tail is followed by the pause and the rest of the tail, and a page that's dropped there comes back to the rest of it.
- Touched words and coming straight back never change which sentence a switch goes to, even where the story has gone back to a sentence's very first frame.
- A run lasts until its script is over, even if the last line is an ignored touch. The sound runs on to it in silence.
- Ignored touches are only reported by a run that succeeds, in order of time.
- A word's times are rounded up to a frame, and the timeline's milliseconds are rounded down.
- A word's text is the rest of its line, even with a `#` in it.
- A sample is as long as its header says, and is refused if its file is shorter.
- A book.txt that links to elsewhere is refused with exit 2, and with the runtime's advice about package.stet.
- A sample's path is followed as the system would follow it. So `..` after a link goes up from where the link leads, and a missing folder is a missing file (exit 2), even if `..` comes next.
- One kind of link still gets the runtime's advice about package.stet, above the message that it leaves the book's folder. The book has to be given by a relative path that's a link or has several names, such as `books/demo`, and the link has to be a full path elsewhere with those names in it, such as `/old/books/demo/take.wav`. Telling that from a link that works would need leave to read the working folder. The advice is printed even into a later sample, which that run never reads.
- A sample may have no words, as a sound effect doesn't, and one that's named twice is stored once, even by another path or a symbolic link. A copy or a hard link is another sample.
- No book is refused for its size in memory. Each run reports the memory that the book needs.
- A run whose sound wouldn't fit in a WAV file, which holds 4 GiB, is refused. So may one that would end in that file's last millisecond.
- `--sound` replaces the file that it names, wherever that is, unless the run reads it or prints to it. An input is both the file that was read and whatever has its name when saving begins. If one is deleted during the run, a new `--sound` file that the disk gives the same number is taken for it, and refused.
- A run is refused if its standard output or standard error is the `--sound` file or an input. A terminal, a pipe or /dev/null can be shared, and the two streams can share a file.
- Standard error is compared with every sample that book.txt names, even below a mistake. If book.txt is a pipe, it's only compared with those that the run reaches.
- An interrupted save may leave its hidden copy beside the `--sound` file.
- Nothing is written if an input has a mistake, and the timeline is only printed once the sound has been saved.
