"""What the scripts share: a way to name a check, a small book, and a way to run the program."""
import os
import pathlib
import subprocess
import tempfile
import wave

TOP = os.getcwd()
SCRIPT = b"0 turn 1\n"
BOOK = b"languages a b\npage 1\nsentence\nsample a a.wav\n0 5 Hi\nsample b b.wav\n"
INPUTS = ["turns.txt", "story/book.txt", "story/a.wav", "story/b.wav"]

TIMELINE_LOST = b"talking-book: the timeline would be lost, as it goes to the --sound file\n"
MESSAGES_LOST = b"talking-book: the messages would be lost, as they go to the --sound file\n"


def check(function):
    """Runs a check as soon as it's defined, in an empty folder of its own."""
    enter_empty_folder()
    function()


def enter_empty_folder():
    os.chdir(tempfile.mkdtemp(dir=TOP))


def read(name):
    return pathlib.Path(name).read_bytes()


def write(name, contents):
    path = pathlib.Path(name)
    path.parent.mkdir(parents=True, exist_ok=True)
    path.write_bytes(contents.encode() if isinstance(contents, str) else contents)


def write_sample(name, sound, frame_size=2, rate=8000):
    pathlib.Path(name).parent.mkdir(parents=True, exist_ok=True)
    with wave.open(name, "wb") as sample:
        sample.setparams((1, frame_size, rate, 0, "NONE", ""))
        sample.writeframes(sound)


def read_sound():
    with wave.open("out.wav") as sound:
        return sound.readframes(sound.getnframes())


def write_inputs():
    """Writes each of INPUTS: a book of one sentence, and a script that opens it."""
    write("turns.txt", SCRIPT)
    write("story/book.txt", BOOK)
    write_sample("story/a.wav", b"hi" * 80)
    write_sample("story/b.wav", b"hi" * 80)


def name_samples(first, second):
    """Writes a book.txt of one sentence, whose samples have these paths."""
    write("story/book.txt", f"languages a b\npage 1\nsentence\nsample a {first}\nsample b {second}\n")


def all_files():
    return {path: path.read_bytes() for path in pathlib.Path().rglob("*") if path.is_file()}


def command(book="story", script="turns.txt", sound="out.wav"):
    return [os.environ["PROGRAM"], book, script, "--sound", sound]


def play(book="story", script="turns.txt", sound="out.wav", options=(), **streams):
    """Returns the finished run, with what it printed to any stream that isn't redirected."""
    streams = {"stdout": subprocess.PIPE, "stderr": subprocess.PIPE} | streams
    return subprocess.run([*command(book, script, sound), *options], timeout=60, **streams)
