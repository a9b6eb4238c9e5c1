import ./typeset { typeset }

const noon = Moment.from_seconds(1_799_236_800)
const no_links = Links { previous: false, next: false }

fn heading(title: Str, owner: Str = "", host: Str = "") -> Heading {
  Heading { title, owner, host, received: noon }
}

fn contents_of(queue: QueueName, headings: [Heading], volumes: [Volume] = []) -> Text {
  var html = ""
  contents(
    queue,
    volumes,
    headings.size,
    number => headings[number - 1],
    piece => html.add(piece.text()),
  )
  html
}

fn page_of(queue: QueueName, shown: Chapter) -> Text {
  var html = ""
  chapter(queue, shown, piece => html.add(piece.text()))
  html
}

fn chapter_of(files: [Str], number: Int = 1, links: Links = no_links) -> Text {
  texts = files.map(file => Frozen.of(typeset(file, :plain)))
  page_of("lp", Chapter { number, links, heading: heading("Sales"), texts })
}

test "the contents link to each chapter, and say who printed it" {
  html = contents_of("lp", [heading("Sales", "ann", "vax"), heading("Stock")])
  expect html.contains("""
    <ol>
    <li><a href='./chapter-0001.html'>Sales</a> <small>Printed 2027-01-06 at 12:00 UTC by ann from vax</small></li>
    <li><a href='./chapter-0002.html'>Stock</a> <small>Printed 2027-01-06 at 12:00 UTC</small></li>
    </ol>
    """)
}

test "the contents link to each volume, above the chapters" {
  volumes = [
    Volume { number: 1, first: 1, last: 100, text_size: 500 },
    Volume { number: 2, first: 101, last: 101, text_size: 5 },
  ]
  expect contents_of("lp", List.filled(101, heading("Sales")), volumes).contains("""
    <p><a href='./volume-0001.epub'>Volume 1: chapters 1–100</a></p>
    <p><a href='./volume-0002.epub'>Volume 2: chapter 101</a></p>
    <ol>
    """)
}

test "a chapter has a sheet for each printed page of each file" {
  expect chapter_of(["one\n\u{c}two\n", "\n", "three"])
    .contains("<main>\n<pre>one\n</pre>\n<pre>two\n</pre>\n<pre>three\n</pre>\n</main>")
  expect chapter_of(["\u{c}"]).contains("only blank paper")
}

test "a long sheet loses nothing between its pieces" {
  text = "x".repeat(each(0..4)) + "€<".repeat(max_piece_size)
  expect chapter_of([text]).contains("<pre>{text.replace("<", "&lt;")}\n</pre>")
}

test "a chapter links to the contents, and to the neighbors that it has" {
  only = chapter_of(["text"])
  expect only.contains("href='./index.html'") and not only.contains("chapter-")

  middle = chapter_of(["text"], number: 2, links: Links { previous: true, next: true })
  expect middle.contains("rel='prev' href='./chapter-0001.html'")
  expect middle.contains("rel='next' href='./chapter-0003.html'")
}

test "nothing that a sender wrote becomes markup" {
  attack = "</title></pre><script>"
  queue = QueueName(attack)
  hostile = heading(attack, attack, attack)
  texts: List<Frozen<Text>> = [Frozen.of(copy attack)]
  for html in [
    contents_of(queue, [hostile]),
    page_of(queue, Chapter { number: 1, links: no_links, heading: hostile, texts }),
  ] {
    expect html.contains("&lt;script&gt;") and not html.contains("<script")
  }
}

expect folder_name("pay-roll_2") == "pay-roll_2"
expect folder_name("../a") == "~2e~2e~2fa"
expect folder_name("sys$print") == "sys~24print"

test "a folder's name can be read back, so no two queues share one" (queue: QueueName) {
  expect folder_name(queue).replace("~", "%").percent_decode() == some(queue)
}
