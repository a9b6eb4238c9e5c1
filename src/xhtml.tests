import ./whole_text { form_feed, plain_documents, typeset_whole }

const noon = Moment.from_seconds(1_799_236_800)

fn parts_of(texts: [Str], title: Str = "Sales") -> List<Text> {
  var parts = List<Text>()
  heading = Heading { title, owner: "ann", host: "vax", received: noon }
  chapter(7, heading, plain_documents(texts), it => parts.push(it))
  expect parts.all(it => it.size <= 262_144 and it.ends_with("</body>\n</html>\n"))
  parts
}

// Returns the text of each `pre` element.
fn blocks_of(xhtml: Str) -> List<Text> {
  xhtml.split_text("<pre")[1..].map(block => {
    (tag_and_text, rest) = block.cut_text("</pre>")
    expect rest is not none
    text = tag_and_text.cut('>').1 else panic("a tag has an end")
    text.replace("&lt;", "<").replace("&quot;", "\"")
  })
}

test "a chapter has its heading, and each sheet after the first starts a new page" {
  [only] = parts_of(["Qty   100\n\u{c}End\n", "\n", "More"]) else panic("there's one")
  expect only.contains("""
    <h1>7. Sales</h1>
    <p><small>Printed 2027-01-06 at 12:00 UTC by ann from vax</small></p>
    <pre>Qty   100
    </pre>
    <pre class="new-page">End
    </pre>
    <pre class="new-page">More
    </pre>
    </body>
    """)
}

expect parts_of(["\u{c}\n"])[0].contains("<p>This job printed only blank paper.</p>\n</body>")

test "nothing printed becomes markup, or a character that XML forbids" {
  xhtml = parts_of(["</pre><script>]]>&\u{fffe}\n"], "</title>&amp;\u{ffff}")[0]
  expect xhtml.contains("<title>7. &lt;/title&gt;&amp;amp;\u{fffd}</title>")
  expect xhtml.contains("<h1>7. &lt;/title&gt;&amp;amp;\u{fffd}</h1>")
  expect xhtml.contains("<pre>&lt;/pre&gt;&lt;script&gt;]]&gt;&amp;\u{fffd}\n</pre>")
}

test "a long chapter is divided between sheets, then lines, then characters" {
  line = "{"x".repeat(99)}\n"
  sheets = [line.repeat(2_000), line.repeat(2_000), line.repeat(4_000), "{"<é".repeat(100_000)}\n"]
  blocks = parts_of([sheets.join("\u{c}")]).map(blocks_of)
  expect blocks[0] == [sheets[0]] and blocks[1][0] == sheets[1]

  all = blocks.flat_map(it => it)
  expect all.join("") == sheets.join("")
  expect all.all(block => not block.contains("x") or block.replace(line, "").is_empty())
}

// The most text that a part can hold.
fn room() -> Int { 262_144 - file("7. Sales", "<pre></pre>\n").size }

test "a sheet or a line is divided only if it's too large alone, to the byte" {
  (lead, extra) = (each("", "before\n\u{c}"), each(0, 1))
  line = "{"x".repeat(room() + extra - 1)}\n"
  (text, rest) = each((copy line, ""), ("a\n{line[2..]}", ""), (copy line, "after\n"))
  blocks = parts_of(["{lead}{text}{rest}"]).flat_map(blocks_of)
  expect blocks.has(text) == (extra == 0)
  expect blocks.join("") == "{lead}{text}{rest}".replace("\u{c}", "")
}

test "a part that's nearly full only takes a sheet that fits" {
  sheets = ["{"x".repeat(room() - each(90..130))}\n", "next\n"]
  expect parts_of([sheets.join("\u{c}")]).flat_map(blocks_of) == sheets
}

test "a sheet or a line that's too large to hold still fills each part" {
  (unit, count) = (each("{"x".repeat(99)}\n", "x".repeat(100)), each(8_000, 9_000, 10_000, 25_000))
  sheet = "{unit.repeat(count)}end\n"
  parts = parts_of([sheet])
  expect parts.flat_map(blocks_of).join("") == sheet
  expect parts[..parts.size - 1].all(it => it.size > 262_144 - 4_096)
}

// A volume that's made again has to have the bytes that it had, so these places mustn't move.
test "a sheet of many lines and a line of many parts are divided where they always were" {
  text = "{"{"x".repeat(99)}\n".repeat(10_000)}\u{c}{"<".repeat(900_000)}\n"
  sizes = parts_of([text]).map(it => blocks_of(it).map(block => block.size))
  expect sizes.size == 19 and sizes[..3].all(it => it == [261_800]) and sizes[3] == [214_600, 8_192]
  expect sizes[4..18].all(it => it == [61_440]) and sizes[18] == [31_649]
}

// The last piece of the first sheet is the one that has it divided, or is just to one side of that.
test "a sheet that's divided as it ends isn't taken for blank paper, or run into the next" {
  size = max_held_size + each(0, 1, 2)
  sheet = "{each("x", "xxx\n").repeat(size)[..size - 2]}x\n"
  after = each("", "next\n")
  parts = parts_of(["{sheet}\u{c}{after}"])
  blocks = parts.flat_map(blocks_of)
  expect blocks.join("") == sheet + after and not parts.any(it => it.contains("blank paper"))
  expect after.is_empty() or blocks.has(after)
}

table Filler | text: Str {
  letter     | "x"
  quote      | "\""
  euro       | "€"
  short_line | "a <line\n"
  new_sheet  | "z\u{c}"
}

type Thousands = Int where 0 <= it <= 50
type Runs = List<(Filler, Thousands)> where it.size <= 4

test "read in order, the parts have all of the text, and no sheets are run together" (runs: Runs) {
  set_time_limit(120s)
  sent =
    runs.map(((filler, count)) => filler.text.repeat(count * 1_000 / filler.text.size)).join("")
  blocks = parts_of([sent]).flat_map(blocks_of)
  var at = 0
  for sheet in typeset_whole(sent, :plain).split(form_feed) {
    var text = ""
    while text.size < sheet.size {
      text.add(blocks[at])
      at += 1
    }

    expect text == sheet
  }

  expect at == blocks.size
}
