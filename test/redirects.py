#!/usr/bin/env python3
"""Sends the timeline and the messages to each of a run's own files, and to harmless places."""
import itertools
import os
import pty
import socket
import subprocess
import tempfile
from subprocess import DEVNULL, PIPE, STDOUT

from helpers import (
    BOOK, INPUTS, MESSAGES_LOST, SCRIPT, TIMELINE_LOST, all_files, check, enter_empty_folder,
    name_samples, play, read, write, write_inputs,
)

OWN_FILES = ["out.wav"] + INPUTS


def write_own_files():
    enter_empty_folder()
    write_inputs()
    write("out.wav", "an earlier run")


def names_for(name):
    """Returns the name, a symbolic link to it and a hard link."""
    os.symlink(name, "soft")
    os.link(name, "hard")
    return [name, "soft", "hard"]


def expect_refusal(**arguments):
    """Expects exit code 2, and every file to stay as it was."""
    before = all_files()
    run = play(**arguments)
    assert run.returncode == 2 and all_files() == before, (arguments, run)


def expect_success(**arguments):
    run = play(**arguments)
    assert run.returncode == 0, (arguments, run)


@check
def the_timeline_is_kept_out_of_the_inputs_and_the_sound():
    for name in OWN_FILES:
        write_own_files()
        for target in names_for(name):
            with open(target, "ab") as timeline:
                expect_refusal(stdout=timeline)


@check
def a_timeline_that_goes_to_the_sound_is_said_to_be_lost():
    write_inputs()
    with open("both", "wb") as timeline:
        run = play(sound="both", stdout=timeline)
    assert (run.returncode, run.stderr) == (2, TIMELINE_LOST), run


@check
def the_messages_are_kept_out_of_an_input_by_any_name():
    for name in INPUTS:
        write_own_files()
        for target in names_for(name):
            with open(target, "ab") as messages:
                expect_refusal(stdout=DEVNULL, stderr=messages)


@check
def the_messages_are_kept_out_of_an_input_whatever_else_is_wrong():
    edits = [
        ("turns.txt", SCRIPT),
        ("turns.txt", b"0 touch 1 1 1 a\n"),
        ("turns.txt", b"0 turn 9\n"),
        ("turns.txt", b"\xff"),
        ("story/book.txt", b"oops\n" + BOOK),
        ("story/book.txt", BOOK + b"oops\n"),
        ("story/book.txt", BOOK + b"\xff"),
        ("story/book.txt", BOOK.replace(b"sample a", b"sample a missing.wav\nsample a")),
        ("story/a.wav", b"noise"),
    ]
    places = list(itertools.product(INPUTS, OWN_FILES + ["timeline"], OWN_FILES + ["no/x"]))
    for edited, text in edits:
        write_own_files()
        write(edited, text)
        for error, output, sound in places:
            with open(error, "ab") as messages, open(output, "ab") as timeline:
                expect_refusal(sound=sound, stdout=timeline, stderr=messages)


@check
def the_messages_are_kept_out_of_a_sample_whatever_path_names_it():
    write_inputs()
    os.mkdir("story/takes")
    os.symlink("../a.wav", "story/takes/near")
    os.symlink(f"{os.getcwd()}//story/./takes/../a.wav", "story/full")
    for sample in "takes/../a.wav", "takes/near", "full":
        name_samples(sample, sample)
        expect_success(sound="/dev/null")

        # This --sound is refused before the run reaches the sample.
        with open("story/a.wav", "ab") as messages:
            expect_refusal(sound="story/book.txt", stderr=messages)


@check
def the_messages_are_kept_out_of_a_script_on_standard_input():
    write_own_files()
    with open("turns.txt", "rb") as script, open("turns.txt", "ab") as messages:
        expect_refusal(script="/dev/stdin", stdin=script, stdout=DEVNULL, stderr=messages)


@check
def the_refusal_of_a_book_txt_that_links_elsewhere_is_kept_out_of_the_script():
    write_own_files()
    os.rename("story/book.txt", "book.txt")
    os.symlink("../book.txt", "story/book.txt")
    with open("turns.txt", "ab") as messages:
        expect_refusal(stderr=messages)


@check
def a_book_txt_that_can_only_be_read_once_is_played_and_its_samples_spared():
    write_own_files()
    os.rename("story/book.txt", "book.txt")
    os.mkfifo("story/book.txt")
    for name, expect in ("story/b.wav", expect_refusal), ("log", expect_success):
        before = [read(file) for file in OWN_FILES if file != "story/book.txt"]
        with open(name, "ab") as messages, subprocess.Popen(["cp", "book.txt", "story/book.txt"]):
            expect(sound="/dev/null", stdout=DEVNULL, stderr=messages)
        assert [read(file) for file in OWN_FILES if file != "story/book.txt"] == before, name


@check
def a_wrong_option_is_reported_wherever_the_messages_go():
    write_inputs()
    with open("turns.txt", "ab") as messages:
        assert play(sound="", stdout=DEVNULL, stderr=messages).returncode == 2
    assert read("turns.txt").startswith(SCRIPT + b"talking-book: --sound")


@check
def messages_that_go_to_the_sound_by_any_name_only_add_the_refusal():
    write_own_files()
    names = names_for("out.wav")
    for name, sound in itertools.product(names, names + ["/dev/stderr"]):
        earlier = read("out.wav")
        with open(name, "ab") as messages:
            assert play(sound=sound, stdout=DEVNULL, stderr=messages).returncode == 2, (name, sound)
        assert read(name) == earlier + MESSAGES_LOST, (name, sound)


@check
def an_ignored_touch_is_not_reported_to_a_file_that_the_sound_would_replace():
    write_inputs()
    write("turns.txt", "0 turn 1\n5 touch 1 1 1 a\n")
    with open("both", "wb") as messages:
        run = play(sound="both", stderr=messages)
    assert (run.returncode, run.stdout, read("both")) == (2, b"", MESSAGES_LOST), run


@check
def the_timeline_can_go_to_any_other_file():
    write_own_files()
    with open("story/timeline.tsv", "wb") as timeline:
        expect_success(stdout=timeline)
    with tempfile.TemporaryFile(dir=".") as nameless:
        expect_success(stdout=nameless)


@check
def both_streams_can_share_a_file_and_all_arrive():
    write_own_files()
    with open("log", "wb") as log:
        expect_success(stdout=log, stderr=log)
    lines = read("log").decode().splitlines()
    assert [line[:8] for line in lines] == ["on_ms\tof", "399\t404\t", "The book"], lines


@check
def the_timeline_or_both_streams_can_go_to_a_pipe_or_a_socket():
    write_own_files()
    near, far = socket.socketpair()
    with near, far:
        for timeline, messages in itertools.product([PIPE, far], [PIPE, STDOUT]):
            expect_success(stdout=timeline, stderr=messages)


@check
def the_timeline_or_both_streams_can_go_to_a_device_that_is_also_the_sound_or_the_script():
    write_own_files()
    keyboard, terminal = pty.openpty()
    for messages in PIPE, STDOUT:
        expect_success(sound="/dev/null", stdout=DEVNULL, stderr=messages)
        os.write(keyboard, SCRIPT + b"\x04")
        expect_success(script="/dev/stdin", stdin=terminal, stdout=terminal, stderr=messages)
