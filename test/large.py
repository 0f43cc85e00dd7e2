#!/usr/bin/env python3
"""Plays an hour of a 300-page book, and checks every lit word against the sound that was written.

Then opens each page in turn by its own sensor, touches words on each, and keeps leaving each.
"""
import itertools
import os
import random
import subprocess
import wave

RATE, PAGES, SENTENCES, WORDS, WORD_MS = 8000, 300, 3, 6, 250
LANGUAGES = ["English", "Igbo"]


def frame_of(page, sentence, word, language):
    """Each word is one 16-bit value, which no other word has and which has no zero byte."""
    number = ((page * SENTENCES + sentence) * WORDS + word) * 2 + LANGUAGES.index(language)
    return bytes([number % 255 + 1, number // 255 + 1])


def write_recording(book, page, sentence, language):
    name = f"{language}-{page}-{sentence}.wav"
    print("sample", language, name, file=book)
    with wave.open(f"story/{name}", "wb") as sample:
        sample.setparams((1, 2, RATE, 0, "NONE", ""))
        for word in range(1, WORDS + 1):
            print((word - 1) * WORD_MS, word * WORD_MS, "word", file=book)
            sample.writeframes(frame_of(page, sentence, word, language) * (WORD_MS * RATE // 1000))


os.mkdir("story")
with open("story/book.txt", "w") as book:
    print("languages", *LANGUAGES, file=book)
    for page in range(1, PAGES + 1):
        print("page", page, file=book)
        for sentence in range(1, SENTENCES + 1):
            print("sentence", file=book)
            for language in LANGUAGES:
                write_recording(book, page, sentence, language)

# The child only stops on even pages, and flips past odd ones.
random.seed(1)
stopped_on = set()
with open("turns.txt", "w") as script:
    now = 0
    while now < 3_600_000:
        print(now, "turn", random.randrange(1, PAGES, 2), file=script)
        now += random.choice([1, 100, 399])
        page = random.randrange(2, PAGES + 1, 2)
        stopped_on.add(page)
        print(now, "turn", page, "flicker", 80, file=script)
        now += random.randrange(480, 5000)
        print(now, "language", random.choice(LANGUAGES), file=script)
        now += random.randrange(3000)

command = [os.environ["PROGRAM"], "story", "turns.txt", "--sound", "out.wav"]
timeline = subprocess.run(command, check=True, stdout=subprocess.PIPE, text=True).stdout
with wave.open("out.wav") as output:
    sound = output.readframes(output.getnframes())

# These samples have no pauses, so the timeline alone is enough to rebuild the sound.
rebuilt = bytearray(len(sound))
heard = set()
for row in timeline.splitlines()[1:]:
    *numbers, language, _ = row.split("\t")
    _, _, on, off, page, sentence, word = map(int, numbers)
    rebuilt[2 * on:2 * off] = frame_of(page, sentence, word, language) * (off - on)
    heard.add(page)

assert rebuilt == sound
assert heard == stopped_on

# Each page is heard from when it settles until it's released, in the language that was set for it.
expected = []
with open("sensors.txt", "w") as script:
    for page in range(1, PAGES + 1):
        now, language = page * 1000, LANGUAGES[page % 2]
        print(now, "language", language, file=script)
        print(now, "sensor", page, "on", file=script)
        print(now + 450, "sensor", page, "off", file=script)
        on, off = now + 399, now + 499
        expected.append([on, off, on * RATE // 1000, off * RATE // 1000, page, 1, 1, language, "word"])

command[2] = "sensors.txt"
timeline = subprocess.run(command, check=True, stdout=subprocess.PIPE, text=True).stdout
assert timeline.splitlines()[1:] == ["\t".join(map(str, row)) for row in expected]

# A child stays on each page, and touches a word every 700 ms for 10 s. Every other touch is for the
# next page, and is ignored. The story's words that are heard whole are all there, once and in order.
touched, ignored = {}, []
with open("touches.txt", "w") as script:
    for page in range(1, PAGES + 1):
        start = page * 15_000
        print(start, "turn", page, "flicker", 40, file=script)
        for now in range(start + 500, start + 10_000, 700):
            spot = page, random.randint(1, SENTENCES), random.randint(1, WORDS), "Igbo"
            touched[now] = spot
            print(now, "touch", *spot, file=script)
            print(now + 1, "touch", page % PAGES + 1, 1, 1, "English", file=script)
            ignored.append(f"Ignored the touch at {now + 1} ms, as page {page % PAGES + 1} wasn't open.")

command[2] = "touches.txt"
run = subprocess.run(command + ["--pause", "100"], check=True, capture_output=True, text=True)
assert run.stderr.splitlines()[:-1] == ignored
with wave.open("out.wav") as output:
    sound = output.readframes(output.getnframes())

rebuilt = bytearray(len(sound))
said, story = {}, []
for row in run.stdout.splitlines()[1:]:
    *numbers, language, _ = row.split("\t")
    on_ms, off_ms, on, off, page, sentence, word = map(int, numbers)
    rebuilt[2 * on:2 * off] = frame_of(page, sentence, word, language) * (off - on)
    if off_ms - on_ms < WORD_MS:
        assert language == "English" and off_ms in touched
    elif language == "Igbo":
        said[on_ms] = page, sentence, word, language
    else:
        story.append((page, sentence, word))

assert rebuilt == sound
assert said == touched
assert story == list(itertools.product(*(range(1, n + 1) for n in (PAGES, SENTENCES, WORDS))))

# A thumb or a peek at the next page drops each page ten times, and she comes straight back. The
# words that are heard whole are again all there, once and in order, and only a drop cuts any.
drops = set()
with open("returns.txt", "w") as script:
    for page in range(1, PAGES + 1):
        now = page * 25_000
        print(now, "turn", page, file=script)
        for _ in range(10):
            now += random.randrange(400, 1000)
            print(now, random.choice([f"sensor {page} off", f"turn {page % PAGES + 1}"]), file=script)
            drops.add(now + 49)
            now += random.randrange(50, 400)
            print(now, "turn", page, file=script)

command[2] = "returns.txt"
timeline = subprocess.run(command, check=True, stdout=subprocess.PIPE, text=True).stdout
with wave.open("out.wav") as output:
    sound = output.readframes(output.getnframes())

rebuilt = bytearray(len(sound))
story = []
for row in timeline.splitlines()[1:]:
    *numbers, language, _ = row.split("\t")
    on_ms, off_ms, on, off, page, sentence, word = map(int, numbers)
    rebuilt[2 * on:2 * off] = frame_of(page, sentence, word, language) * (off - on)
    if off_ms - on_ms < WORD_MS:
        assert off_ms in drops
    else:
        story.append((page, sentence, word))

assert rebuilt == sound
assert story == list(itertools.product(*(range(1, n + 1) for n in (PAGES, SENTENCES, WORDS))))
