import ./reader { Opened, open_volume }
import ./whole_text { plain_documents }

const noon = Moment.from_ms(1_799_236_800_123)

// Each chapter is a title and a text, and was printed a day after the one before it.
fn volume_of(
  queue: QueueName,
  number: Int,
  chapters: [(Str, Str)],
  begun: Moment = noon,
) -> Opened {
  first = 100 * (number - 1) + 1
  volume = Volume { number, first, last: first + chapters.size - 1, text_size: 0 }
  headings = List.filled_by(chapters.size, i => {
    Heading { title: chapters[i].0, owner: "", host: "", received: begun + 24h * i }
  })

  var bytes = List<u8>()
  write(
    queue,
    volume,
    headings,
    chapter => plain_documents([chapters[chapter - first].1]),
    piece => bytes.extend(piece),
  )
  expect bytes.ends_with(ending(volume))
  open_volume(bytes)
}

test "a volume has its title, its last chapter's time and an entry for each chapter" {
  volume = volume_of("reports", 2, [("Sales", "one\u{c}two"), ("Stock", "three")])
  expect volume.title == "reports, volume 2" and volume.modified == "2027-01-07T12:00:00Z"
  expect volume.entries == ["101. Sales, 2027-01-06", "102. Stock, 2027-01-07"]
  expect volume.parts.size == 2 and volume.sheets() == ["one\n", "two\n", "three\n"]
}

test "a volume keeps its identifier as it grows, and no other has it" {
  one: List<(Str, Str)> = [("a", "text")]
  id = volume_of("lp", 1, one).id
  expect volume_of("lp", 1, [("a", "text"), ("b", "more")]).id == id
  expect volume_of("lp", 2, one).id != id and volume_of("lp2", 1, one).id != id
  expect volume_of("lp", 1, one, noon + 1ms).id != id
  expect volume_of("lp", 11, one).id != volume_of("lp1", 1, one).id
}

// Readers already have volumes with identifiers that were made this way.
expect "{identifier("lp", 1, noon)}" == "3fa2a152-d36d-8885-88ec-0f6aa870d29b"

test "nothing printed becomes markup in a title or a table of contents" {
  volume = volume_of("sys$<b>", 1, [("</title>&amp;\u{ffff}", "</pre><script>]]>&\u{fffe}\n")])
  expect volume.title == "sys$&lt;b&gt;, volume 1"
  expect volume.entries == ["1. &lt;/title&gt;&amp;amp;\u{fffd}, 2027-01-06"]
  expect volume.sheets() == ["&lt;/pre&gt;&lt;script&gt;]]&gt;&amp;\u{fffd}\n"]
}

test "a chapter of many parts has one entry, and is read in order" {
  text = List.filled_by(30_000, i => "{i.zero_pad(99)}\n").join("")
  volume = volume_of("lp", 1, [("Long", text), ("Short", "end")])
  expect volume.parts.size > 10 and volume.entries.size == 2
  expect volume.sheets().join("") == "{text}end\n"
}

test "the longest titles fit in both tables of contents" {
  title = "\"".repeat(200)
  expect volume_of("lp", 1_000, List.filled(100, (title[..], "text"))).entries.size == 100
}
