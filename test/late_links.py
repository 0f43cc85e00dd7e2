#!/usr/bin/env python3
"""Changes what the --sound name leads to, while a run waits for its script."""
import os
import pathlib
import subprocess
import tempfile
import wave

TOP = os.getcwd()
OVERWRITE = b"talking-book: --sound would overwrite out/story.wav, which is an input\n"


def contents():
    return {path: path.read_bytes() for path in pathlib.Path().rglob("*") if path.is_file()}


def play(change):
    """Returns the exit code, the messages, and whether the run left every file as it was."""
    os.chdir(tempfile.mkdtemp(dir=TOP))
    os.mkdir("story")
    os.mkdir("out")
    for name in "a", "b", "spare":
        with wave.open(f"story/{name}.wav", "wb") as sample:
            sample.setparams((1, 2, 8000, 0, "NONE", ""))
            sample.writeframes(b"hi" * 80)
    pathlib.Path("story/book.txt").write_text(
        "languages a b\npage 1\nsentence\nsample a a.wav\n0 5 Hi\nsample b b.wav\n"
    )
    os.mkfifo("turns")

    command = [os.environ["PROGRAM"], "story", "turns", "--sound", "out/story.wav"]
    with open("timeline", "wb") as timeline:
        run = subprocess.Popen(command, stdout=timeline, stderr=subprocess.PIPE)

    # This only opens once the run has read the book, and has opened the other end.
    with open("turns", "w") as script:
        change()
        before = contents()
        script.write("0 turn 1\n")
    messages = run.communicate(timeout=60)[1]
    return run.returncode, messages, contents() == before


outcome = play(lambda: os.symlink("../story/a.wav", "out/story.wav"))
assert outcome == (2, OVERWRITE, True), outcome
