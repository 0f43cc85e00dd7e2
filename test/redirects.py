#!/usr/bin/env python3
"""Sends the timeline and the messages to each of a run's own files, and to harmless places."""
import itertools
import os
import pathlib
import pty
import socket
import subprocess
import tempfile
import wave

SCRIPT = b"0 turn 1\n"
BOOK = b"languages a b\npage 1\nsentence\nsample a a.wav\n0 5 Hi\nsample b b.wav\n"
MESSAGES_LOST = b"talking-book: the messages would be lost, as they go to the --sound file\n"
INPUTS = ["turns.txt", "story/book.txt", "story/a.wav", "story/b.wav"]
OWN_FILES = ["out.wav"] + INPUTS


def play(stdout, script="turns.txt", sound="out.wav", stdin=None, stderr=None):
    command = [os.environ["PROGRAM"], "story", script, "--sound", sound]
    return subprocess.run(command, stdin=stdin, stdout=stdout, stderr=stderr, timeout=60).returncode


def contents():
    return [pathlib.Path(name).read_bytes() for name in OWN_FILES]


os.mkdir("story")
for name in "ab":
    with wave.open(f"story/{name}.wav", "wb") as sample:
        sample.setparams((1, 2, 8000, 0, "NONE", ""))
        sample.writeframes(b"hi" * 80)
pathlib.Path("story/book.txt").write_bytes(BOOK)
pathlib.Path("turns.txt").write_bytes(SCRIPT)
pathlib.Path("out.wav").write_text("an earlier run")

# The run is refused, and every file stays as it was.
before = contents()
for name in OWN_FILES:
    os.symlink(name, "soft")
    os.link(name, "hard")
    for target in name, "soft", "hard":
        with open(target, "ab") as timeline:
            assert play(timeline) == 2, (name, target)
        assert contents() == before, (name, target)
    os.remove("soft")
    os.remove("hard")

# Nothing at all is printed if standard error is an input, whatever else is wrong with the run.
edits = [
    ("turns.txt", SCRIPT),
    ("turns.txt", b"0 touch 1 1 1 a\n"),
    ("turns.txt", b"0 turn 9\n"),
    ("turns.txt", b"\xff"),
    ("story/book.txt", b"oops\n" + BOOK),
    ("story/book.txt", BOOK + b"oops\n"),
    ("story/book.txt", BOOK + b"\xff"),
    ("story/book.txt", BOOK.replace(b"sample a", b"sample a missing.wav\nsample a")),
    ("story/a.wav", b"noise"),
]
pathlib.Path("timeline").touch()
for edited, text in edits:
    original = pathlib.Path(edited).read_bytes()
    pathlib.Path(edited).write_bytes(text)
    before = contents()
    for name, out, sound in itertools.product(INPUTS, OWN_FILES + ["timeline"], OWN_FILES + ["no/x"]):
        with open(name, "ab") as messages, open(out, "ab") as timeline:
            assert play(timeline, sound=sound, stderr=messages) == 2, (text, name, out, sound)
        assert contents() == before and os.path.getsize("timeline") == 0, (text, name, out, sound)
    pathlib.Path(edited).write_bytes(original)

before = contents()
for name, make_link in itertools.product(INPUTS, [os.symlink, os.link]):
    make_link(name, "link")
    with open("link", "ab") as messages:
        assert play(subprocess.DEVNULL, stderr=messages) == 2, (name, make_link)
    assert contents() == before, (name, make_link)
    os.remove("link")

with open("turns.txt", "rb") as script, open("turns.txt", "ab") as messages:
    assert play(subprocess.DEVNULL, script="/dev/stdin", stdin=script, stderr=messages) == 2
assert contents() == before

# The same goes for a book.txt that can only be read once.
os.rename("story/book.txt", "book.txt")
os.mkfifo("story/book.txt")
for name, exit_code in ("story/b.wav", 2), ("log", 0):
    with open(name, "ab") as messages, subprocess.Popen(["cp", "book.txt", "story/book.txt"]):
        assert play(subprocess.DEVNULL, sound="/dev/null", stderr=messages) == exit_code, name
os.rename("book.txt", "story/book.txt")
assert contents() == before

# A wrong option is reported wherever standard error goes.
pathlib.Path("other.txt").write_bytes(SCRIPT)
with open("other.txt", "ab") as messages:
    assert play(subprocess.DEVNULL, script="other.txt", sound="", stderr=messages) == 2
assert pathlib.Path("other.txt").read_bytes().startswith(SCRIPT + b"talking-book: --sound")

# If the messages go to the sound's file, by any name, all that it gets is the refusal.
os.symlink("out.wav", "soft")
os.link("out.wav", "hard")
for name, sound in itertools.product(["out.wav", "soft", "hard"], ["out.wav", "soft", "hard", "/dev/stderr"]):
    earlier = pathlib.Path("out.wav").read_bytes()
    with open(name, "ab") as messages:
        assert play(subprocess.DEVNULL, sound=sound, stderr=messages) == 2, (name, sound)
    assert pathlib.Path(name).read_bytes() == earlier + MESSAGES_LOST, (name, sound)

# Anywhere else will do, even a device that's also the script or the sound.
with open("story/timeline.tsv", "wb") as timeline:
    assert play(timeline) == 0
with tempfile.TemporaryFile(dir=".") as nameless:
    assert play(nameless) == 0
near, far = socket.socketpair()
assert play(far) == 0
assert play(subprocess.PIPE) == 0
assert play(subprocess.DEVNULL, sound="/dev/null") == 0
keyboard, terminal = pty.openpty()
os.write(keyboard, SCRIPT + b"\x04")
assert play(terminal, script="/dev/stdin", stdin=terminal) == 0

# The messages can share any of those with the timeline, and they all arrive.
with open("log", "wb") as log:
    assert play(log, stderr=log) == 0
lines = pathlib.Path("log").read_text().splitlines()
assert [line[:8] for line in lines] == ["on_ms\tof", "399\t404\t", "The book"], lines
assert play(far, stderr=far) == 0
assert play(subprocess.PIPE, stderr=subprocess.STDOUT) == 0
assert play(subprocess.DEVNULL, sound="/dev/null", stderr=subprocess.DEVNULL) == 0
os.write(keyboard, SCRIPT + b"\x04")
assert play(terminal, script="/dev/stdin", stdin=terminal, stderr=terminal) == 0
