#!/usr/bin/env python3
"""Checks the WAV file that's saved, with samples that Python's wave module writes and reads back."""
import wave

from helpers import check, name_samples, play, read, read_sound, write, write_sample


@check
def the_sound_is_what_was_played():
    write_sample("story/hello.wav", b"hi" * 4000)
    write_sample("story/sannu.wav", b"SA" * 4000)
    write("story/book.txt", """languages English Hausa
        page 1
          sentence
            sample English hello.wav
              0 500 Hello
            sample Hausa sannu.wav
              100 400 Sannu
    """)
    write("turns.txt", "0 turn 1\n600 language Hausa\n")

    run = play()
    assert run.returncode == 0, run
    assert run.stdout.replace(b"\t", b" ") == (
        b"on_ms off_ms on_frame off_frame page sentence word language text\n"
        b"399 600 3192 4800 1 1 1 English Hello\n"
        b"700 1000 5600 8000 1 1 1 Hausa Sannu\n"
    ), run
    with wave.open("out.wav") as sound:
        assert sound.getparams()[:4] == (1, 2, 8000, 8800)
    assert read_sound() == b"\0\0" * 3192 + b"hi" * 1608 + b"SA" * 4000


@check
def a_run_too_long_for_a_wav_file_is_refused_and_the_old_sound_kept():
    # At this rate, a file only holds a second.
    write_sample("story/click.wav", b"cc", frame_size=1, rate=0xFFFFFFFF)
    name_samples("click.wav", "click.wav")
    write("turns.txt", "0 turn 1\n")
    write("out.wav", "an earlier run")

    run = play(options=["--settle", "2000"])
    assert (run.returncode, run.stdout) == (1, b""), run
    assert run.stderr == b"talking-book: the narration lasts longer than a WAV file can\n", run
    assert read("out.wav") == b"an earlier run"
