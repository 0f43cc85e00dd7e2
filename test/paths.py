#!/usr/bin/env python3
"""Names a sample by every short path through a book that's full of links.

The system says where each step leads. The links that leave the book's folder are listed by hand.
"""
import itertools
import os
import pathlib
import subprocess
import wave

TOP = os.getcwd()
BOOK = f"{TOP}/story"
STAYING = {
    "story/down": "takes/deep",
    "story/takes/up": "..",
    "story/takes/near": "../a",
    "story/takes/odd": "../\udcff",
    "story/full": f"{TOP}//story/./takes/../a",
    "story/top": BOOK,
    "story/dangling": "nothing",
    "story/loop": "loop",
}
LEAVING = {
    "story/out": "../a",
    "story/above": "..",
    "story/gone": "../nothing",
    "story/takes/back": "../../story/a",
    "story/full-out": f"{TOP}/story2/a",
    "story/full-back": f"{BOOK}/../story/a",
    "story/full-copy": f"{TOP}/copy/story/a",
    "story/indirect": "takes/back",
}

# Each sample has its own length, so the memory report says which was read.
for frames, name in enumerate(["story/a", "story/takes/a", "story/\udcff", "a", "story2/a", "copy/story/a"], 1):
    os.makedirs(os.path.dirname(name) or ".", exist_ok=True)
    with wave.open(name, "wb") as sample:
        sample.setparams((1, 1, 8000, 0, "NONE", ""))
        sample.writeframes(b"s" * frames)
os.mkdir("story/takes/deep")
for link, target in (STAYING | LEAVING).items():
    os.symlink(target, link)
pathlib.Path("turns").touch()


def play(sample, book="story"):
    text = f"languages a b\npage 1\nsentence\nsample a {sample}\nsample b {sample}\n"
    pathlib.Path(BOOK, "book.txt").write_text(text)
    command = [os.environ["PROGRAM"], book, f"{TOP}/turns", "--sound", "/dev/null"]
    run = subprocess.run(command, capture_output=True, text=True, timeout=60)
    return run.returncode, run.stderr.splitlines()


def expected_of(names):
    """Returns the exit code for a path, and the file that it leads to if that's 0."""
    place = BOOK
    for name in names:
        step = f"{place}/{name}"
        if step == f"{BOOK}/.." or step.removeprefix(f"{TOP}/") in LEAVING:
            return 1, None
        if not os.path.exists(step):
            return 2, None
        place = os.path.realpath(step)
    return (0, place) if os.path.isfile(place) else (2, None)


def check(sample, exit_code, file, book="story"):
    outcome = play(sample, book)
    assert outcome[0] == exit_code and len(outcome[1]) == 1, (book, sample, outcome)
    line = outcome[1][0]
    if exit_code == 0:
        assert line.startswith(f"The book needs {os.path.getsize(file) - 44} bytes"), (sample, line)
    elif exit_code == 1:
        assert line.endswith(f"book.txt: the path {sample} leaves the book's folder"), (sample, line)
    else:
        assert line.startswith("talking-book: story/"), (sample, line)


def check_each_way(names):
    path, expected = "/".join(names), expected_of(names)
    for spelling in path, f"{BOOK}/{path}":
        check(spelling, *expected)
        os.symlink(spelling, "story/link")
        check("link", *expected)
        os.remove("story/link")


# Each path of up to three names is tried by itself, and with two more on its end.
NAMES = ["..", "a", "takes"] + [os.path.basename(link) for link in STAYING | LEAVING]
paths = [[]]
for _ in range(3):
    paths = [
        path + [name]
        for path, name in itertools.product(paths, NAMES)
        if os.path.lexists("/".join([BOOK, *path, name]))
    ]
    for path in paths:
        for ending in [], ["..", "a"], ["story", "a"]:
            check_each_way(path + ending)
    paths = [path for path in paths if expected_of(path)[0] != 1]

for path in "/", f"{TOP}/a", f"{TOP}/story2/a", f"{TOP}/copy/../story/a":
    check(path, 1, None)

# A full path can also go through the name that the book was given on the command line.
os.symlink("story", "alias")
os.symlink(".", "here")
for book in "alias", "alias/", "./alias/.", "here/story", "copy/../story", "story/../story":
    os.symlink(f"{TOP}/{book}/takes/a", "story/link")
    os.symlink(f"{TOP}/{book}/../a", "story/leaving")
    for given in book, f"{TOP}/{book}":
        check("link", 0, "story/takes/a", given)
        check(f"{BOOK}/a", 0, "story/a", given)
        check("full-out", 1, None, given)
        check("leaving", 1, None, given)
    check(f"{TOP}/{book}/a", 0, "story/a", f"{TOP}/{book}")
    check("link", 1, None)
    os.remove("story/link")
    os.remove("story/leaving")

# Only the runtime can tell this link from those, and it adds a line of its own.
os.symlink("story", "copy/alias")
os.symlink(f"{TOP}/copy/alias/a", "story/link")
exit_code, lines = play("link", "alias")
assert exit_code == 1 and lines[-1].endswith("the path link leaves the book's folder"), lines
