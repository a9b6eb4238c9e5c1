// A volume as an EPUB 3 file. It's passed to `add` in pieces, and only one chapter's job is held
// at a time. Nothing in it depends on when it's written.
import markup
import sha256
import time
import uuid
import ./protocol { QueueName }
import ./spool { Document }
import ./state { Heading }
import ./volumes { Volume }
import ./xhtml { xml_declaration }
import ./zip

const id_namespace = uuid.Uuid { high: 0x9d1c_5b0e_73a4_4f62, low: 0xb8e7_21c6_0f5d_a943 }

// One of a chapter's XHTML files. Both are counted from 1.
data Part { chapter: Int, number: Int }

fn Part.id(self) -> Text { "chapter-{@chapter}-{@number}" }
fn Part.file(self) -> Text { "{@id()}.xhtml" }

// What a table of contents says about a chapter.
data Entry { label: Html, start: Part }

// `headings` are those of the volume's own chapters, and `documents_of` reads one's job by its
// number.
pub fn write<E>(
  queue: QueueName,
  volume: Volume,
  headings: [Heading],
  documents_of: fn(Int) -> List<Document> fails E,
  add: fn([u8]) fails E,
) fails E {
  require headings.size == volume.last - volume.first + 1 and headings.size > 0

  var archive = zip.Archive(), parts = List<Part>(), entries = List<Entry>()
  add(archive.file("mimetype", "application/epub+zip"))
  add(archive.file("META-INF/container.xml", container))
  add(archive.file("EPUB/style.css", xhtml.style))
  for i, heading in headings {
    var part = Part { chapter: volume.first + i, number: 1 }
    label: Html = "{part.chapter}. {heading.title}, {time.date(heading.received)}"
    entries.push(Entry { label, start: part })
    xhtml.chapter(volume.first + i, heading, documents_of(volume.first + i), text => {
      add(archive.file("EPUB/{part.file()}", text))
      parts.push(part)
      part.number += 1
    })
  }

  title = "{queue}, volume {volume.number}"
  id = identifier(queue, volume.number, headings[0].received)
  modified = headings[headings.size - 1].received
  add(archive.file("EPUB/nav.xhtml", navigation(title, entries)))
  add(archive.file("EPUB/toc.ncx", ncx(id, "{title}", entries)))
  add(archive.file("EPUB/package.opf", package(id, "{title}", modified, parts)))
  add(archive.end(ending(volume)))
}

// A volume's file ends with this, so its last bytes say which jobs it was made from.
pub fn ending(volume: Volume) -> Text {
  "Chapters {volume.first} to {volume.last}, {volume.fingerprint}."
}

// The time tells apart the books of two servers that have a queue of the same name.
fn identifier(queue: QueueName, number: Int, begun: Moment) -> uuid.Uuid {
  name = "{queue} {number} {begun.micros()}"
  uuid.of_version(8, sha256.sha256(concat([id_namespace.bytes(), name])))
}

fn navigation(title: Str, entries: [Entry]) -> Text {
  var items: Html = ""
  for entry in entries {
    items.add("<li><a href='{entry.start.file()}'>{entry.label}</a></li>\n")
  }

  xhtml.file(title, """
    <nav xmlns:epub="http://www.idpf.org/2007/ops" epub:type="toc">
    <h1>Contents</h1>
    <ol>
    {items}</ol>
    </nav>

    """)
}

// ## The files that aren't XHTML
// Html can't hold their tags, so they're plain text. Whatever a sender wrote has to come to them as
// Html, which has escaped it.

const container = """
  {xml_declaration}<container version="1.0" xmlns="urn:oasis:names:tc:opendocument:xmlns:container">
  <rootfiles>
  <rootfile full-path="EPUB/package.opf" media-type="application/oebps-package+xml"/>
  </rootfiles>
  </container>

  """

// This is EPUB 2's table of contents.
fn ncx(id: uuid.Uuid, title: Html, entries: [Entry]) -> Text {
  var points = ""
  for i, entry in entries {
    points.add("""
      <navPoint id="{entry.start.id()}" playOrder="{i + 1}">
      <navLabel><text>{entry.label.xml()}</text></navLabel>
      <content src="{entry.start.file()}"/>
      </navPoint>

      """)
  }

  """
    {xml_declaration}<ncx xmlns="http://www.daisy.org/z3986/2005/ncx/" version="2005-1" xml:lang="en">
    <head>
    <meta name="dtb:uid" content="urn:uuid:{id}"/>
    <meta name="dtb:depth" content="1"/>
    <meta name="dtb:totalPageCount" content="0"/>
    <meta name="dtb:maxPageNumber" content="0"/>
    </head>
    <docTitle><text>{title.xml()}</text></docTitle>
    <navMap>
    {points}</navMap>
    </ncx>

    """
}

// This has to stay under 256 KiB too. A volume has some 1,200 parts at most, which leaves about 200
// bytes for each.
fn package(id: uuid.Uuid, title: Html, modified: Moment, parts: [Part]) -> Text {
  var items = "", spine = ""
  for part in parts {
    items.add(
      "<item id=\"{part.id()}\" href=\"{part.file()}\" media-type=\"application/xhtml+xml\"/>\n"
    )
    spine.add("<itemref idref=\"{part.id()}\"/>\n")
  }

  """
    {xml_declaration}<package xmlns="http://www.idpf.org/2007/opf" version="3.0" unique-identifier="id">
    <metadata xmlns:dc="http://purl.org/dc/elements/1.1/">
    <dc:identifier id="id">urn:uuid:{id}</dc:identifier>
    <dc:title>{title.xml()}</dc:title>
    <dc:language>en</dc:language>
    <meta property="dcterms:modified">{to_the_second(modified)}</meta>
    </metadata>
    <manifest>
    <item id="nav" href="nav.xhtml" media-type="application/xhtml+xml" properties="nav"/>
    <item id="ncx" href="toc.ncx" media-type="application/x-dtbncx+xml"/>
    <item id="style" href="style.css" media-type="text/css"/>
    {items}</manifest>
    <spine toc="ncx">
    {spine}</spine>
    </package>

    """
}

// EPUB allows no fraction of a second.
fn to_the_second(moment: Moment) -> Text { "{time.format(moment).cut('.').0}Z" }
