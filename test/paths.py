#!/usr/bin/env python3
"""Checks which file a path in the book's folder leads to, and which paths leave the folder."""
import itertools
import os
import shutil

from helpers import SCRIPT, check, name_samples, play, write, write_inputs, write_sample

# In a link's target, {top} is the working folder.
STAYING = {
    "story/down": "takes/deep",
    "story/takes/up": "..",
    "story/takes/near": "../a",
    "story/takes/odd": "../\udcff",
    "story/full": "{top}//story/./takes/../a",
    "story/top": "{top}/story",
    "story/dangling": "nothing",
    "story/loop": "loop",
}
LEAVING = {
    "story/out": "../a",
    "story/above": "..",
    "story/gone": "../nothing",
    "story/takes/back": "../../story/a",
    "story/full-out": "{top}/story2/a",
    "story/full-back": "{top}/story/../story/a",
    "story/full-copy": "{top}/copy/story/a",
    "story/indirect": "takes/back",
}


def full(path):
    return f"{os.getcwd()}/{path}"


def write_book_of_links():
    # Each sample has its own length, so the memory report says which was read.
    samples = ["story/a", "story/takes/a", "story/\udcff", "a", "story2/a", "copy/story/a"]
    for frames, name in enumerate(samples, 1):
        write_sample(name, b"s" * frames, frame_size=1)
    os.mkdir("story/takes/deep")
    for link, target in (STAYING | LEAVING).items():
        os.symlink(target.format(top=os.getcwd()), link)
    write("turns.txt", "")


def play_sample(sample, book="story"):
    name_samples(sample, sample)
    run = play(book, full("turns.txt"), sound="/dev/null")
    return run.returncode, run.stderr.decode().splitlines()


def expect(sample, exit_code, file=None, book="story"):
    outcome = play_sample(sample, book)
    assert outcome[0] == exit_code and len(outcome[1]) == 1, (book, sample, outcome)
    line = outcome[1][0]
    if exit_code == 0:
        assert line.startswith(f"The book needs {os.path.getsize(file) - 44} bytes"), (sample, line)
    elif exit_code == 1:
        assert line.endswith(f"book.txt: the path {sample} leaves the book's folder"), (sample, line)
    else:
        assert line.startswith("talking-book: story/"), (sample, line)


def expected_of(names):
    """Returns the exit code for a path, and the file that it leads to if that's 0.

    The system says where each step leads, but the links that leave are listed by hand.
    """
    place = full("story")
    for name in names:
        step = f"{place}/{name}"
        if step == full("story/..") or step.removeprefix(full("")) in LEAVING:
            return 1, None
        if not os.path.exists(step):
            return 2, None
        place = os.path.realpath(step)
    return (0, place) if os.path.isfile(place) else (2, None)


def short_paths():
    """Yields each path of up to three names, by itself and with two more on its end."""
    names = ["..", "a", "takes"] + [os.path.basename(link) for link in STAYING | LEAVING]
    paths = [[]]
    for _ in range(3):
        paths = [
            path + [name]
            for path, name in itertools.product(paths, names)
            if os.path.lexists("/".join(["story", *path, name]))
        ]
        for path, ending in itertools.product(paths, [[], ["..", "a"], ["story", "a"]]):
            yield path + ending
        paths = [path for path in paths if expected_of(path)[0] != 1]


@check
def every_short_path_leads_to_its_file_whether_relative_full_or_in_a_link():
    write_book_of_links()
    for names in short_paths():
        path, expected = "/".join(names), expected_of(names)
        for spelling in path, full(f"story/{path}"):
            expect(spelling, *expected)
            os.symlink(spelling, "story/link")
            expect("link", *expected)
            os.remove("story/link")


@check
def a_full_path_that_starts_elsewhere_leaves():
    write_book_of_links()
    for path in "/", full("a"), full("story2/a"), full("copy/../story/a"):
        expect(path, 1)


@check
def a_full_path_can_go_through_the_name_that_the_book_was_given_by():
    write_book_of_links()
    os.symlink("story", "alias")
    os.symlink(".", "here")
    for book in "alias", "alias/", "./alias/.", "here/story", "copy/../story", "story/../story":
        os.symlink(full(f"{book}/takes/a"), "story/link")
        os.symlink(full(f"{book}/../a"), "story/leaving")
        for given in book, full(book):
            expect("link", 0, "story/takes/a", book=given)
            expect(full("story/a"), 0, "story/a", book=given)
            expect("full-out", 1, book=given)
            expect("leaving", 1, book=given)
        expect(full(f"{book}/a"), 0, "story/a", book=full(book))
        expect("link", 1)
        os.remove("story/link")
        os.remove("story/leaving")


@check
def a_link_through_another_folder_of_that_name_leaves():
    write_book_of_links()
    os.symlink("story", "alias")
    os.symlink("story", "copy/alias")
    os.symlink(full("copy/alias/a"), "story/link")

    # Only the runtime can tell, and it adds a line of its own.
    exit_code, lines = play_sample("link", book="alias")
    assert exit_code == 1 and lines[-1].endswith("the path link leaves the book's folder"), lines


@check
def a_link_that_goes_out_and_comes_back_in_leaves():
    write_inputs()
    os.mkdir("story/takes")
    os.symlink("../../story/a.wav", "story/takes/a.wav")
    name_samples("takes/a.wav", "b.wav")
    run = play()
    message = b"talking-book: story/book.txt: the path takes/a.wav leaves the book's folder\n"
    assert (run.returncode, run.stderr) == (1, message), run


@check
def a_book_txt_that_links_elsewhere_cannot_be_read():
    write_inputs()
    os.rename("story/book.txt", "book.txt")
    os.symlink("../book.txt", "story/book.txt")
    run = play()
    assert run.returncode == 2 and b"story/book.txt: access is denied" in run.stderr, run


@check
def a_sample_is_stored_once_by_whatever_path_but_a_copy_is_stored_again():
    write_sample("story/a.wav", b"hi" * 4000)
    os.mkdir("story/copy")
    shutil.copy("story/a.wav", "story/copy")
    os.symlink("a.wav", "story/again.wav")
    os.symlink(".", "story/here")
    same = ["a.wav", "./a.wav", ".//a.wav", full("story/a.wav"), "again.wav", "here/a.wav"]
    for path, size in [(path, b"8,000") for path in same] + [("copy/a.wav", b"16,000")]:
        name_samples("a.wav", path)
        run = play(script="/dev/stdin", input=SCRIPT)
        assert run.stderr.startswith(b"The book needs " + size + b" bytes"), (path, run)
