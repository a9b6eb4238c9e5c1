"""What the Python scripts share: starting the built server, printing to it and waiting for a book."""
import os
import socket
import subprocess
import time
from pathlib import Path

PORT = int(os.environ["PORT"])
BOOKS = Path("data/books")


class Server:
    """Runs the server for the length of a `with` block."""

    def __enter__(self):
        self.start()
        return self

    def __exit__(self, *_):
        self.kill()

    def start(self):
        command = [os.environ["PROGRAM"], "--listen", f"127.0.0.1:{PORT}", "--data", "data"]
        self.process = subprocess.Popen(command, stdout=subprocess.PIPE)
        assert self.process.stdout.readline()

    def kill(self):
        self.process.kill()
        self.process.wait()


def send(queue, files, last=b""):
    """Sends each file, which is a subcommand's byte, a name and its contents, and then `last`."""
    messages = [b"\2" + queue + b"\n"]
    for code, name, contents in files:
        messages += [b"%c%d %s\n" % (code, len(contents), name), contents + b"\0"]
    with socket.create_connection(("127.0.0.1", PORT), timeout=60) as connection:
        for message in filter(None, messages + [last]):
            connection.sendall(message)
            assert connection.recv(1) == b"\0"


def print_job(queue, text, title=b"report", copies=1):
    send(queue, [(2, b"cfA", b"J" + title + b"\n" + b"fdfA\n" * copies), (3, b"dfA", text)])


def listed_count(folder):
    """Returns how many chapters a book's contents list."""
    contents = BOOKS / folder / "index.html"
    return contents.read_bytes().count(b"<li>") if contents.exists() else 0


def wait_for_book(folder, chapter_count, seconds=60):
    deadline = time.monotonic() + seconds
    while listed_count(folder) != chapter_count:
        assert time.monotonic() < deadline, "the book wasn't published"
        time.sleep(0.05)
