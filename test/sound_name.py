#!/usr/bin/env python3
"""Makes the --sound name lead to a run's other files, before the run or while it's going."""
import os
import subprocess

from helpers import (
    INPUTS, MESSAGES_LOST, SCRIPT, TIMELINE_LOST, all_files, check, command, enter_empty_folder,
    play, write, write_inputs, write_sample,
)

SOUND = "out/story.wav"
OVERWRITE = b"talking-book: --sound would overwrite out/story.wav, which is an input\n"


def link(name):
    os.symlink(f"../{name}", SOUND)


def hard_link(name):
    os.link(name, SOUND)


def move(name):
    os.rename(name, SOUND)


def move_and_link(name):
    os.rename(name, "moved")
    link("moved")


def link_through_folder(name):
    os.mkdir("elsewhere")
    os.symlink(f"../{name}", "elsewhere/story.wav")
    os.rmdir("out")
    os.symlink("elsewhere", "out")


def save_again_and_link(name):
    """Replaces the file with a new one, as most editors do."""
    write("draft", "a better take")
    os.rename("draft", name)
    link(name)


# After each of these, the name leads to the very file that the run has opened.
SAME_FILE_CHANGES = [link, hard_link, move, move_and_link, link_through_folder]
ALL_CHANGES = SAME_FILE_CHANGES + [save_again_and_link]


def play_with_late_change(change, name):
    """Makes the change while a run waits for its script.

    Returns the exit code, the messages, and whether the run left every other file as it was.
    """
    enter_empty_folder()
    write_inputs()
    write_sample("story/spare.wav", b"hi" * 80)
    os.mkdir("out")
    os.remove("turns.txt")
    os.mkfifo("turns.txt")
    with open("timeline", "wb") as timeline, open("messages", "wb") as messages:
        run = subprocess.Popen(command(sound=SOUND), stdout=timeline, stderr=messages)

    with open("messages", "rb") as messages:
        # This only opens once the run has read the book, and has opened the other end.
        with open("turns.txt", "wb") as script:
            change(name)
            before = files_apart_from(messages)
            script.write(SCRIPT)
        return run.wait(timeout=60), messages.read(), files_apart_from(messages) == before


def files_apart_from(file):
    left_out = os.fstat(file.fileno())
    return {
        path: contents
        for path, contents in all_files().items()
        if not os.path.samestat(path.stat(), left_out)
    }


@check
def a_link_to_an_input_is_refused():
    write_inputs()
    os.mkdir("out")
    for change in link, hard_link:
        for name in INPUTS:
            change(name)
            run = play(sound=SOUND)
            assert (run.returncode, run.stderr) == (2, OVERWRITE), (change, name, run)
            os.remove(SOUND)


@check
def a_name_that_comes_to_lead_to_an_input_is_refused():
    for change in ALL_CHANGES:
        for name in INPUTS:
            outcome = play_with_late_change(change, name)
            assert outcome == (2, OVERWRITE, True), (change, name, outcome)


@check
def a_name_that_comes_to_lead_to_the_timeline_or_the_messages_is_refused():
    for change in SAME_FILE_CHANGES:
        for name, refusal in ("timeline", TIMELINE_LOST), ("messages", MESSAGES_LOST):
            outcome = play_with_late_change(change, name)
            assert outcome == (2, refusal, True), (change, name, outcome)


@check
def a_file_that_the_run_does_not_use_is_replaced():
    for change in ALL_CHANGES:
        assert play_with_late_change(change, "story/spare.wav")[0] == 0, change
        assert os.path.getsize(SOUND) > 399 * 16, change
