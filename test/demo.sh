#!/bin/sh
# Plays the demo as README.md says to, and checks which words light up.
set -e

demo=$(dirname "$0")/../demo
mkdir demo
cp "$demo/book.txt" "$demo/turns.txt" "$demo/make_samples.py" demo
python3 demo/make_samples.py
"$PROGRAM" demo demo/turns.txt --sound story.wav > timeline.tsv

tail -n +2 timeline.tsv | cut -f 9 | paste -s -d ' ' - > words
echo 'This is Tortoise. Tortoise is Ebi ń pa Ìjàpá. Ó ra iṣu.' | diff - words

# A link that goes out of the book's folder is a mistake, even if it comes back in.
mv demo/samples/en-1-1.wav demo/take.wav
ln -s ../../demo/take.wav demo/samples/en-1-1.wav
code=0
"$PROGRAM" demo demo/turns.txt --sound story.wav 2> error || code=$?
echo "talking-book: demo/book.txt: the path samples/en-1-1.wav leaves the book's folder" | diff - error
test "$code" = 1

# A book.txt that links to elsewhere is refused too, as a file that can't be read.
mv demo/book.txt .
ln -s ../book.txt demo/book.txt
code=0
"$PROGRAM" demo demo/turns.txt --sound story.wav 2> error || code=$?
test "$code" = 2
grep -q 'demo/book.txt: access is denied' error
