// Opens a volume for the tests as an e-reader would, and panics unless it's a complete EPUB.
import ./unzip { unzip }

// Text is left escaped. `entries` are its table of contents, and `parts` are in reading order.
pub data Opened { title: Text, id: Text, modified: Text, entries: List<Text>, parts: List<Text> }

fn all_between(text: Str, start: Str, end: Str) -> List<Text> {
  text.split_text(start)[1..].map(rest => copy rest.cut_text(end).0)
}

pub fn open_volume(bytes: [u8]) -> Opened {
  expect bytes[30..].starts_with("mimetypeapplication/epub+zip")
  files = unzip(bytes)
  expect files.all((_, text) => text.size <= 262_144 and not text.contains("<script"))
  expect files["META-INF/container.xml"].contains("full-path=\"EPUB/package.opf\"")

  (package, ncx, nav) = (files["EPUB/package.opf"], files["EPUB/toc.ncx"], files["EPUB/nav.xhtml"])
  listed = all_between(package, "href=\"", "\"").map(file => "EPUB/{file}")
  expect (listed + ["mimetype", "META-INF/container.xml", "EPUB/package.opf"]).sorted()
    == files.keys().sorted()

  // Both tables of contents are the same, and each entry leads to its chapter's heading.
  entries = all_between(ncx, "<navLabel><text>", "<")
  starts = all_between(ncx, "src=\"", "\"")
  expect all_between(nav, ".xhtml'>", "<") == entries and all_between(nav, "href='", "'") == starts
  for i, start in starts {
    expect files["EPUB/{start}"].contains("<h1>{entries[i].cut_last(',').0}</h1>")
  }

  id = all_between(package, "<dc:identifier id=\"id\">", "<")[0]
  expect ncx.contains("\"dtb:uid\" content=\"{id}\"") and package.contains("language>en<")
  Opened {
    title: all_between(package, "<dc:title>", "<")[0],
    id,
    modified: all_between(package, "modified\">", "<")[0],
    entries,
    parts: all_between(package, "idref=\"", "\"").map(it => copy files["EPUB/{it}.xhtml"]),
  }
}

// Returns the text of each `pre` element, in reading order.
pub fn Opened.sheets(self) -> List<Text> {
  all_between(@parts.join("").replace(" class=\"new-page\"", ""), "<pre>", "</pre>")
}
