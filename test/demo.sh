#!/bin/sh
# Plays the demo as README.md says to, and checks which words light up.
set -e

demo=$(dirname "$0")/../demo
mkdir demo
cp "$demo/book.txt" "$demo/turns.txt" "$demo/make_samples.py" demo
python3 demo/make_samples.py
"$PROGRAM" demo demo/turns.txt --sound story.wav > timeline.tsv

tail -n +2 timeline.tsv | cut -f 9 | paste -s -d ' ' - > words
echo 'This is Tortoise. Tortoise is Ebi ń pa Ìjàpá. Ó ra iṣu.' | diff - words
