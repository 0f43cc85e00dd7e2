#!/usr/bin/env python3
"""Sends the timeline and the messages to each of a run's own files, and to harmless places."""
import os
import pathlib
import pty
import socket
import subprocess
import tempfile
import wave

SCRIPT = b"0 turn 1\n"
OWN_FILES = ["out.wav", "turns.txt", "story/book.txt", "story/a.wav", "story/b.wav"]


def play(stdout, script="turns.txt", sound="out.wav", stdin=None, stderr=None):
    command = [os.environ["PROGRAM"], "story", script, "--sound", sound]
    return subprocess.run(command, stdin=stdin, stdout=stdout, stderr=stderr, timeout=60).returncode


def contents():
    return [pathlib.Path(name).read_bytes() for name in OWN_FILES]


os.mkdir("story")
for name in "ab":
    with wave.open(f"story/{name}.wav", "wb") as sample:
        sample.setparams((1, 2, 8000, 0, "NONE", ""))
        sample.writeframes(b"hi" * 80)
pathlib.Path("story/book.txt").write_text(
    "languages a b\npage 1\nsentence\nsample a a.wav\n0 5 Hi\nsample b b.wav\n"
)
pathlib.Path("turns.txt").write_bytes(SCRIPT)
pathlib.Path("out.wav").write_text("an earlier run")

# The run is refused, and every file stays as it was.
before = contents()
for name in OWN_FILES:
    os.symlink(name, "soft")
    os.link(name, "hard")
    for target in name, "soft", "hard":
        with open(target, "ab") as timeline:
            assert play(timeline) == 2, (name, target)
        assert contents() == before, (name, target)
    os.remove("soft")
    os.remove("hard")

# Messages that would go into an input aren't printed.
with open("turns.txt", "ab") as messages:
    assert play(subprocess.DEVNULL, stderr=messages) == 2
    assert play(messages, stderr=messages) == 2
assert contents() == before

# Anywhere else will do, even a device that's also the script or the sound.
with open("story/timeline.tsv", "wb") as timeline:
    assert play(timeline) == 0
with tempfile.TemporaryFile(dir=".") as nameless:
    assert play(nameless) == 0
near, far = socket.socketpair()
assert play(far) == 0
assert play(subprocess.PIPE) == 0
assert play(subprocess.DEVNULL, sound="/dev/null") == 0
keyboard, terminal = pty.openpty()
os.write(keyboard, SCRIPT + b"\x04")
assert play(terminal, script="/dev/stdin", stdin=terminal) == 0
