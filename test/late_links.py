#!/usr/bin/env python3
"""Changes what the --sound name leads to, while a run waits for its script."""
import os
import pathlib
import subprocess
import tempfile
import wave

TOP = os.getcwd()
SOUND = "out/story.wav"
TIMELINE_LOST = b"talking-book: the timeline would be lost, as it goes to the --sound file\n"
MESSAGES_LOST = b"talking-book: the messages would be lost, as they go to the --sound file\n"
OVERWRITE = b"talking-book: --sound would overwrite out/story.wav, which is an input\n"


def contents(left_out):
    files = [path for path in pathlib.Path().rglob("*") if path.is_file()]
    return {
        path: path.read_bytes()
        for path in files
        if not os.path.samestat(path.stat(), os.fstat(left_out.fileno()))
    }


def play(change):
    """Returns the exit code, the messages, and whether the run left every other file as it was."""
    os.chdir(tempfile.mkdtemp(dir=TOP))
    os.mkdir("story")
    os.mkdir("out")
    for name in "a", "b", "spare":
        with wave.open(f"story/{name}.wav", "wb") as sample:
            sample.setparams((1, 2, 8000, 0, "NONE", ""))
            sample.writeframes(b"hi" * 80)
    pathlib.Path("story/book.txt").write_text(
        "languages a b\npage 1\nsentence\nsample a a.wav\n0 5 Hi\nsample b b.wav\n"
    )
    os.mkfifo("turns")

    command = [os.environ["PROGRAM"], "story", "turns", "--sound", SOUND]
    with open("timeline", "wb") as timeline, open("messages", "wb") as messages:
        run = subprocess.Popen(command, stdout=timeline, stderr=messages)
    messages = open("messages", "rb")

    # This only opens once the run has read the book, and has opened the other end.
    with open("turns", "w") as script:
        change()
        before = contents(messages)
        script.write("0 turn 1\n")
    return run.wait(timeout=60), messages.read(), contents(messages) == before


def link(name):
    os.symlink(f"../{name}", SOUND)


def hard_link(name):
    os.link(name, SOUND)


def move(name):
    os.rename(name, SOUND)


def move_and_link(name):
    os.rename(name, "moved")
    link("moved")


def save_again_and_link(name):
    """Replaces the file with a new one, as most editors do."""
    pathlib.Path("draft").write_text("a better take")
    os.rename("draft", name)
    link(name)


def link_through_folder(name):
    os.mkdir("elsewhere")
    os.symlink(f"../{name}", "elsewhere/story.wav")
    os.rmdir("out")
    os.symlink("elsewhere", "out")


for change in link, hard_link, move, move_and_link, save_again_and_link, link_through_folder:
    for name in "story/book.txt", "story/a.wav", "story/b.wav", "turns":
        outcome = play(lambda: change(name))
        assert outcome == (2, OVERWRITE, True), (change, name, outcome)

    # A file that the run doesn't use is replaced, as ever.
    assert play(lambda: change("story/spare.wav"))[0] == 0, change
    assert pathlib.Path(SOUND).stat().st_size > 399 * 16, change

for change in link, hard_link, move, move_and_link, link_through_folder:
    outcome = play(lambda: change("timeline"))
    assert outcome == (2, TIMELINE_LOST, True), (change, outcome)
    outcome = play(lambda: change("messages"))
    assert outcome == (2, MESSAGES_LOST, True), (change, outcome)
