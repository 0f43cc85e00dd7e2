#!/usr/bin/env python3
"""Plays long scripts on a 300-page book, and checks each lit word against the sound."""
import collections
import itertools
import random

from helpers import check, play, read_sound, write, write_sample

RATE, PAGES, SENTENCES, WORDS, WORD_MS = 8000, 300, 3, 6, 250
LANGUAGES = ["English", "Igbo"]
WHOLE_STORY = list(itertools.product(*(range(1, n + 1) for n in (PAGES, SENTENCES, WORDS))))

Row = collections.namedtuple("Row", "on_ms off_ms on off page sentence word language text")

random.seed(1)


def frame_of(page, sentence, word, language):
    """Each word is one 16-bit value, which no other word has and which has no zero byte."""
    number = ((page * SENTENCES + sentence) * WORDS + word) * 2 + LANGUAGES.index(language)
    return bytes([number % 255 + 1, number // 255 + 1])


def write_recording(page, sentence, language):
    """Returns its lines of book.txt."""
    name = f"{language}-{page}-{sentence}.wav"
    lines, sound = [f"sample {language} {name}"], b""
    for word in range(1, WORDS + 1):
        lines.append(f"{(word - 1) * WORD_MS} {word * WORD_MS} word")
        sound += frame_of(page, sentence, word, language) * (WORD_MS * RATE // 1000)
    write_sample(f"story/{name}", sound, rate=RATE)
    return lines


def write_book():
    lines = ["languages " + " ".join(LANGUAGES)]
    for page in range(1, PAGES + 1):
        lines.append(f"page {page}")
        for sentence in range(1, SENTENCES + 1):
            lines.append("sentence")
            for language in LANGUAGES:
                lines += write_recording(page, sentence, language)
    write("story/book.txt", "\n".join(lines) + "\n")


def play_script(script, options=()):
    """Returns the timeline's rows and the messages, once it has checked the rows against the sound."""
    write_book()
    write("turns.txt", "\n".join(script) + "\n")
    run = play(options=options)
    assert run.returncode == 0, run.stderr

    rows = [parse_row(line) for line in run.stdout.decode().splitlines()[1:]]
    sound = read_sound()
    assert rebuild_sound(rows, len(sound)) == sound
    return rows, run.stderr.decode().splitlines()


def parse_row(line):
    *numbers, language, text = line.split("\t")
    assert numbers == [str(int(number)) for number in numbers], line
    return Row(*map(int, numbers), language, text)


def rebuild_sound(rows, size):
    """These samples have no gaps between their words, so the timeline alone is enough."""
    sound = bytearray(size)
    for row in rows:
        sound[2 * row.on:2 * row.off] = frame_of(*place_of(row), row.language) * (row.off - row.on)
    return sound


def place_of(row):
    return row.page, row.sentence, row.word


def is_cut(row):
    return row.off_ms - row.on_ms < WORD_MS


@check
def only_the_pages_that_she_stops_on_are_heard():
    """She only stops on even pages, and flips past odd ones."""
    script, stopped_on, now = [], set(), 0
    while now < 3_600_000:
        script.append(f"{now} turn {random.randrange(1, PAGES, 2)}")
        now += random.choice([1, 100, 399])
        page = random.randrange(2, PAGES + 1, 2)
        stopped_on.add(page)
        script.append(f"{now} turn {page} flicker 80")
        now += random.randrange(480, 5000)
        script.append(f"{now} language {random.choice(LANGUAGES)}")
        now += random.randrange(3000)

    rows, _ = play_script(script)
    assert {row.page for row in rows} == stopped_on


@check
def each_sensor_gets_its_own_page_read_from_when_it_settles_until_it_is_released():
    script, expected = [], []
    for page in range(1, PAGES + 1):
        now, language = page * 1000, LANGUAGES[page % 2]
        script.append(f"{now} language {language}")
        script.append(f"{now} sensor {page} on")
        script.append(f"{now + 450} sensor {page} off")
        on, off = now + 399, now + 499
        expected.append(Row(on, off, on * RATE // 1000, off * RATE // 1000, page, 1, 1, language, "word"))

    rows, _ = play_script(script)
    assert rows == expected


@check
def touches_are_said_or_reported_and_cost_none_of_the_story():
    """She touches each page every 700 ms for 10 s, and just after each touch, the next page."""
    script, touched, ignored = [], {}, []
    for page in range(1, PAGES + 1):
        start, next_page = page * 15_000, page % PAGES + 1
        script.append(f"{start} turn {page} flicker 40")
        for now in range(start + 500, start + 10_000, 700):
            sentence, word = random.randint(1, SENTENCES), random.randint(1, WORDS)
            touched[now] = page, sentence, word
            script.append(f"{now} touch {page} {sentence} {word} Igbo")
            script.append(f"{now + 1} touch {next_page} 1 1 English")
            ignored.append(f"Ignored the touch at {now + 1} ms, as page {next_page} wasn't open.")

    rows, messages = play_script(script, options=["--pause", "100"])
    whole = [row for row in rows if not is_cut(row)]
    assert messages[:-1] == ignored
    assert all(row.language == "English" and row.off_ms in touched for row in rows if is_cut(row))
    assert {row.on_ms: place_of(row) for row in whole if row.language == "Igbo"} == touched
    assert [place_of(row) for row in whole if row.language == "English"] == WHOLE_STORY


@check
def coming_straight_back_costs_none_of_the_story():
    """A thumb or a peek at the next page drops each page ten times."""
    script, drops = [], set()
    for page in range(1, PAGES + 1):
        now = page * 25_000
        script.append(f"{now} turn {page}")
        for _ in range(10):
            now += random.randrange(400, 1000)
            action = random.choice([f"sensor {page} off", f"turn {page % PAGES + 1}"])
            script.append(f"{now} {action}")
            drops.add(now + 49)
            now += random.randrange(50, 400)
            script.append(f"{now} turn {page}")

    rows, _ = play_script(script)
    assert all(row.off_ms in drops for row in rows if is_cut(row))
    assert [place_of(row) for row in rows if not is_cut(row)] == WHOLE_STORY
