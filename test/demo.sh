#!/bin/sh
# Plays the demo as README.md says to, and checks that it prints what README.md shows.
set -e

project=$(dirname "$0")/..
mkdir demo
cp "$project/demo/book.txt" "$project/demo/turns.txt" "$project/demo/make_samples.py" demo
python3 demo/make_samples.py
"$PROGRAM" demo demo/turns.txt --sound story.wav > timeline.tsv 2> messages

tail -n +2 timeline.tsv | cut -f 9 | paste -s -d ' ' - > words
echo 'This is Tortoise. Tortoise is Ebi ń pa Ìjàpá. Ó ra iṣu.' | diff - words

sed -n '/^    on_ms/,/^    The book needs/s/^    //p' "$project/README.md" > shown
cat timeline.tsv messages | diff shown -
