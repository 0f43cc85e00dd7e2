# Notes

## Open questions
- **How long must a page lie open before it isn't "merely flipped past"?** The spec gives no time. It's 400 ms without a flicker, and `--settle` changes it. A sensor that never stays steady for that long never gets its page read.
- **What should a language switch do once the page has been read to its end?** It reads the page's last sentence in the new language, as that's the last one that the child heard. The press may prefer the whole page.
- **Does every sentence have just one match in the other language?** That's assumed. Where a translation takes two sentences, the editor puts both in one sample.
- **How tiny is "tiny memory"?** No chip is named, so no book is refused for its size. Each run reports the memory that the book needs.

## Rules that must always hold
1. A word is lit only while its own sound is playing, and for all of that time.
2. Switching languages resumes at the start of the matching sentence.
3. A page that's merely flipped past is never read aloud.
4. A flicker never stops or restarts the story, but a page that has been left goes quiet.
5. A page that's left open is read once, in order, just as it was recorded.
6. The book plays in a small, fixed amount of working memory, however long the story is.
7. A run never damages the editor's files, and never leaves half a sound file.

## Other rules
