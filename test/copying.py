#!/usr/bin/env python3
"""Copies volumes to an e-reader with the very commands that README.md gives."""
import os
import re
import subprocess
import time
from pathlib import Path

from driver import BOOKS, Server, listed_count, print_job, wait_for_book

BOOK = BOOKS / "reports"
READER = Path("reader/reports")

readme = (Path(__file__).resolve().parent.parent / "README.md").read_text(encoding="utf-8")
section = readme.split("## Getting a book onto an e-reader\n")[1].split("\n## ")[0]
COMMANDS = "".join(re.findall("^    (.*\n)", section, re.MULTILINE)).replace("/media/", "")


def copy():
    subprocess.run(["sh", "-ec", COMMANDS], check=True)


def volumes_in(folder):
    return {path.name: path.read_bytes() for path in folder.glob("*.epub")}


def times_of_change():
    return {path.name: path.stat().st_ctime_ns for path in READER.iterdir()}


def check_one_more_copy_is_enough():
    copy()
    assert volumes_in(READER) == volumes_in(BOOK), "the reader's volumes aren't the server's"

    earlier = times_of_change()
    time.sleep(0.02)  # so that a write would show
    copy()
    assert times_of_change() == earlier, "an unchanged volume was copied again"


def print_until(chapter_count):
    """Prints up to this chapter, and waits for the contents to list it."""
    for _ in range(chapter_count - listed_count("reports")):
        print_job(b"reports", b"text")
    wait_for_book("reports", chapter_count)


def check_slow_copy():
    """A slow copy has the bytes of the file that it opened, and the time at which it finished."""
    print_until(99)
    copy()
    print_until(100)
    os.utime(READER / "volume-0001.epub")
    print_until(101)
    check_one_more_copy_is_enough()
    assert len(volumes_in(READER)) == 2


def check_every_earlier_copy():
    """Whatever an earlier copy left, and whatever time the reader gave it."""
    for name, right in volumes_in(BOOK).items():
        written = int((BOOK / name).stat().st_mtime)
        for left in [right, right.replace(b"text", b"next"), right[:-1], b""]:
            for seconds_later in [-86_400, -2, 0, 1, 2, 86_400]:
                (READER / name).write_bytes(left)
                os.utime(READER / name, (written + seconds_later,) * 2)
                earlier = times_of_change()
                time.sleep(0.02)
                check_one_more_copy_is_enough()
                assert left != right or times_of_change() == earlier, "a right volume was copied"


with Server():
    check_slow_copy()
    check_every_earlier_copy()
