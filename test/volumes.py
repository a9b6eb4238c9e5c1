#!/usr/bin/env python3
"""Reads the built server's volumes with a ZIP reader and an XML parser that aren't our own."""
import gc
import html
import re
import threading
import time
import zipfile
from xml.etree import ElementTree

from driver import BOOKS, Server, print_job, send, wait_for_book

MIB = 1 << 20
XHTML = "{http://www.w3.org/1999/xhtml}"


def open_volume(path):
    """Returns a volume's title, its entries, and each part's preformatted blocks."""
    with zipfile.ZipFile(path) as archive:
        first = archive.infolist()[0]
        assert (first.filename, first.compress_type, first.extra) == ("mimetype", 0, b"")
        assert archive.read(first) == b"application/epub+zip"
        assert all(file.file_size <= 262_144 for file in archive.infolist())

        def parse(name):
            root = ElementTree.fromstring(archive.read(name))
            assert not list(root.iter(XHTML + "script"))
            return root

        package = parse(parse("META-INF/container.xml").find(".//{*}rootfile").get("full-path"))
        files = {it.get("id"): "EPUB/" + it.get("href") for it in package.findall(".//{*}item")}
        entries = [it.text for it in parse(files["nav"]).findall(".//{*}a")]
        assert entries == [it.text for it in parse(files["ncx"]).findall(".//{*}navLabel/{*}text")]
        parts = [
            [pre.text for pre in parse(files[it.get("idref")]).iter(XHTML + "pre")]
            for it in package.findall(".//{*}itemref")
        ]
        return package.find(".//{*}title").text, entries, parts


def read_book(folder, chapter_count):
    """Waits for the contents to list this many chapters, and opens each volume."""
    wait_for_book(folder, chapter_count, seconds=180)
    return [open_volume(path) for path in sorted((BOOKS / folder).glob("*.epub"))]


def numbers_in(book):
    return [[int(entry.split(".")[0]) for entry in entries] for _, entries, _ in book]


def check_sizes():
    half = (b"x" * 127 + b"\n") * (8 * MIB // 128)
    print_job(b"even", half, copies=2)
    for queue, texts in [(b"even", [half, b"x\n"]), (b"over", [half, half + b"x", b"x\n"])]:
        for text in texts:
            print_job(queue, text)
    assert numbers_in(read_book("even", 3)) == [[1, 2], [3]]
    assert numbers_in(read_book("over", 3)) == [[1], [2, 3]]


def check_markup():
    print_job(b"SYS$<b>", b"</pre><script>]]>&\xef\xbf\xbe\n", b"</title>&amp;\xef\xbf\xbf")
    print_job(b"SYS$<b>", bytes(range(256)), bytes(range(11, 256)))
    [(title, entries, parts)] = read_book("sys~24~3cb~3e", 2)
    assert title == "sys$<b>, volume 1" and entries[0].startswith("1. </title>&amp;\ufffd, ")
    assert parts[0] == ["</pre><script>]]>&\ufffd\n"]


def check_long_chapter():
    line = "x" * 99 + "\n"
    print_job(b"long", "\f".join([line * 2000, line * 2000, line * 4000, "<é" * 100_000]).encode())
    [(_, entries, parts)] = read_book("long", 1)
    page = (BOOKS / "long/chapter-0001.html").read_text(encoding="utf-8")
    sheets = re.findall("<pre>(.*?)</pre>", page, re.DOTALL)
    assert len(entries) == 1
    assert "".join(sum(parts, [])) == html.unescape("".join(sheets))


def check_most_parts():
    """A sheet for each quotation mark makes the largest volume, and the longest list of parts."""
    print_job(b"most", b'"\f' * (8 * MIB))
    [(_, _, parts)] = read_book("most", 1)
    assert sum(blocks.count('"\n') for blocks in parts) == 8 * MIB


def check_kill(server):
    folder = BOOKS / "busy"
    print_job(b"busy", b"1\n")
    read_book("busy", 1)
    before = (folder / "volume-0001.epub").stat().st_mtime_ns
    send(b"busy", [(2, b"cfA", b"fdfA\nfdfB\n"), (3, b"dfA", b"aborted\n")], last=b"\1\n")
    time.sleep(0.5)
    assert (folder / "volume-0001.epub").stat().st_mtime_ns == before

    def print_the_rest():
        for number in range(2, 352):
            print_job(b"busy", b"%d\n" % number)
            if number == 201:
                server.kill()
                server.start()

    sender = threading.Thread(target=print_the_rest, daemon=True)
    sender.start()
    deadline = time.monotonic() + 180
    listed = 0
    while listed < 351:
        assert time.monotonic() < deadline, "the book wasn't published"
        contents = (folder / "index.html").read_text(encoding="utf-8")
        listed = contents.count("<li>")
        assert all((folder / link).exists() for link in re.findall("href='(.*?)'", contents))
        book = [open_volume(path) for path in sorted(folder.glob("*.epub"))]
        assert numbers_in(book)[-1][-1] >= listed

    sender.join()
    assert [(it[0], it[-1]) for it in numbers_in(book)] == [(1, 100), (101, 200), (201, 300), (301, 351)]
    assert [it for _, _, parts in book for it in parts] == [[f"{n}\n"] for n in range(1, 352)]


gc.disable()  # It would spend most of the run on the largest volume's millions of elements.
with Server() as server:
    check_markup()
    check_long_chapter()
    check_sizes()
    check_kill(server)
    check_most_parts()
