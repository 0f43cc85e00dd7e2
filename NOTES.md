# Notes

## Open questions
None.

## Rules that must always hold
1. A word is lit only while its own sound is playing, and for all of that time. That goes for a touched word too.
2. Switching languages resumes at the start of the matching sentence. That's at once, unless a touch counts in the same millisecond, or the page has been dropped and has yet to come straight back. Only a touched word is ever heard in the language that the switch isn't set to.
3. A page and its touched words are only heard while it's open. So a page that's merely flipped past is never read aloud, and one that has been left goes quiet.
4. With any waits that are accepted, the swings of a single flicker never get a page read, and never stop or restart the story.
5. A page that's left open is read in order, just as it was recorded. Neither a touch nor coming straight back skips any of it, and unless she switches, nothing is repeated but a word that was cut.
6. A place is only ever kept for the page that she left. Any other page starts at its top.
7. The book plays in a small, fixed amount of working memory, however long the story is.
8. A reader that follows the usual quoting rule gets one row of nine fields for each time that a word is lit, with the word and its language exactly as the book spells them.
9. A run never changes a file that it reads, whether by its sound, its timeline or its messages. It saves no file but the `--sound` file, and never leaves half a sound under that name.
10. No sample is ever read from outside the book's folder.

## Other rules

### Sensors
- The sensors and the switch are polled at the start of each millisecond, after all of that millisecond's events. So a page that's turned to at 0 is first heard at 399, on its 400th poll, and events that undo each other at the same time do nothing but end a flicker.
- A `turn`, `close` or `sensor` line ends any flicker that's still going on. A `language` or `touch` line doesn't.
- A page whose sensor never stays steady for the settling time is never read, and there's no warning.
- A flicker's swings count like any other reading. So one that's cut short by a turn back to the old page can give that page a start of up to 3 ms.

### Sentences and switches
- A sentence follows the last with no gap, so any silence between them belongs in the samples. A switch that falls exactly between two sentences repeats the earlier one.
- Each sentence has just one match in the other language. Where a translation takes two sentences, the editor puts both in one sample.
- The language switch doesn't flicker, and choosing the language that's already set does nothing.
- A switch acts at once on a page that's in its release time, as the book can't yet know whether that page is coming back. So a finished page that's being turned away may say part of a word.
- A switch there and back while she's away still starts her sentence again. No switch changes how long her place is kept.

### Touches and drops
- Of several touches in one millisecond, the earlier ones are neither played nor reported, even if the last is ignored.
- A touch or a drop only sends the story back if some of a word has been heard and some hasn't. In a gap, or just as a word starts or ends, the story keeps its exact frame.
- A page has ended once its last sample has, and not its last word. So a touch in that sample's tail is followed by the pause and the rest of the tail, and a page that's dropped there comes back to the rest of it.
- Touched words and coming straight back never change which sentence a switch goes to, even where the story has gone back to a sentence's very first frame.
- The sound runs on in silence to the script's last line, even if that's an ignored touch. Ignored touches are only reported by a run that succeeds.

### Books and samples
- A language's name has to match in case and accents, but not in how its accents were typed. The timeline spells it as the book's first line does.
- A word's times are rounded up to a frame, and the timeline's milliseconds are rounded down.
- A sample is as long as its header says, and is refused if its file is shorter.
- A sample that's named twice is stored once, even by another path or a symbolic link. A copy or a hard link is another sample.
- No book is refused for its size in memory. A run whose sound wouldn't fit in a WAV file, which holds 4 GiB, is refused, and so may be one that would end in that file's last millisecond.

### Paths
- A sample's path is followed one name at a time. So `..` after a link goes up from where the link leads, and a missing folder is a missing file (exit 2), even if `..` comes next. A `/` or `/.` on the end is ignored, so `take.wav/` plays, though the system wouldn't open it.
- A full path, in book.txt or in a link, has to start with the folder's real path, or with the full path that the book was given by on the command line. A link's can also start with the working folder and the book's path as it was given.
- A book.txt that links out of the folder is refused with exit 2, and with the runtime's advice about package.stet.
- One kind of link gets the runtime's advice about package.stet, above the message that it leaves the book's folder. The book has to be given by a relative path that's a link or has several names, such as `books/demo`, and the link has to be a full path elsewhere with those names in it, such as `/old/books/demo/take.wav`. Telling that from a link that works would need leave to read the working folder. The advice is printed even into a later sample, which that run never reads.

### A run's own files
- The `--sound` name is checked again just before saving begins, in case a link has been made or an input moved there. A link that's made in the instant after that check isn't noticed, and nor is an input that's moved to that name during the save.
- An input is both the file that was read and whatever has its name when saving begins. If one is deleted during the run, a new `--sound` file that the disk gives the same number is taken for it, and refused.
- A terminal, a pipe or /dev/null can be both a stream and the sound or an input, and the two streams can share a file.
- A file that's refused for being outside the book's folder isn't an input, so a message can still be printed into it.
- Standard error is compared with every sample that book.txt names, even below a mistake. If book.txt is a pipe, it's only compared with those that the run reaches.
