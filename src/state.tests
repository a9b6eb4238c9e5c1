import ./control { Control }

fn job(title: Str) -> Job {
  Job {
    control: Control { title, owner: "ann", host: "vax", prints: [] },
    documents: [Document { format: :plain, contents: copy title.bytes }],
  }
}

const heading = Heading { title: "forged", owner: "", host: "", received: Moment.epoch() }

// Makes a change to a book of two chapters, and returns the rule that it breaks. The server never
// breaks one, so nothing else would notice if a rule were weakened.
fn broken_by(change: fn(edit State)) -> Text? {
  var before = State {}
  for title in ["one", "two"] { before.add_chapter("lp", job(title), Moment.epoch()) }

  var after = copy before, tx = saved_state.fake_tx("", Moment.epoch())
  change(edit after)
  saved_state.run_rules(before, after, edit tx)
  tx.broken_rule.map(name => "{name}")
}

test "chapters may be added and published" {
  expect broken_by(state => state.add_chapter(each("lp", "new"), job("three"), Moment.epoch()))
    is none
  expect broken_by(state => state.mark_published("lp", 2)) is none
}

test "a book is listed with the chapters that have been published, whichever program did that" {
  var state = State {}
  for title in ["one", "two", "three"] { state.add_chapter("lp", job(title), Moment.epoch()) }
  expect state.listed_books() == []

  // Before volumes, that's all that was recorded.
  state.mark_published("lp", 2)
  expect state.listed_books() == [("lp", 2)]

  // Before fingerprints, the count was lowered while deleted pages came back.
  state.record_volume("lp", Volume { number: 1, first: 1, last: 2, text_size: 6 })
  state.mark_published("lp", 0)
  expect state.listed_books() == [("lp", 2)]
}

// A clock that's been set back can give two jobs the very same time.
test "a fingerprint changes with anything that a volume shows, and with the chapters before" {
  one = job("one")
  control = one.control
  others = [
    Job { ..one, control: Control { ..control, title: "two" } },
    Job { ..one, control: Control { ..control, owner: "bob" } },
    Job { ..one, control: Control { ..control, host: "pdp" } },
    Job { ..one, documents: job("two").documents },
    Job { ..one, documents: job("o").documents + job("ne").documents },
    Job { ..one, documents: [Document { ..one.documents[0], format: :fortran }] },
  ]

  var state = State {}
  for saved in others[..] + [one, one] { state.add_chapter("lp", saved, Moment.epoch()) }
  state.add_chapter("lp", one, Moment.epoch() + 1us)
  state.add_chapter("other", one, Moment.epoch())
  expect state.size_and_fingerprint("lp", 7, "") == state.size_and_fingerprint("lp", 8, "")

  all = [1, 2, 3, 4, 5, 6, 7, 9].map(number => state.size_and_fingerprint("lp", number, ""))
    + [state.size_and_fingerprint("other", 1, ""), state.size_and_fingerprint("lp", 7, "earlier")]
  expect Set.of(all).size == all.size and all.all(((text_size, _)) => text_size == 3)
}

// Volumes already end with fingerprints that were made this way.
test "a job's fingerprint is what it always was" {
  var state = State {}
  state.add_chapter("lp", job("one"), Moment.epoch() + 5us)
  expect state.size_and_fingerprint("lp", 1, "earlier").1
    == "e8ab320d1f9b66d77bbd0ea9cb22d4cff5992ae3deaf0505d5a623490443f0fe"
}

test "a chapter can't be changed or removed" {
  rule = some("a chapter is never changed or removed")
  expect broken_by(state => state.headings.put(("lp", 1), heading)) == rule
  expect broken_by(state => state.headings.remove(("lp", 2))) == rule
  expect broken_by(state => state.bodies.put(("lp", 1), Body { documents: [] })) == rule
  expect broken_by(state => state.bodies.remove(("lp", 2))) == rule
}

test "a book's count can't fall" {
  rule = some("a book's count never falls")
  expect broken_by(state => state.books.put("lp", Book { chapter_count: 1 })) == rule
  expect broken_by(state => state.books.remove("lp")) == rule
}

test "a count can't take in a chapter that lacks its heading or its body" {
  (has_heading, has_body) = each((false, false), (true, false), (false, true))
  expect broken_by(state => {
    state.books.put("lp", Book { chapter_count: 3 })
    if has_heading { state.headings.put(("lp", 3), heading) }
    if has_body { state.bodies.put(("lp", 3), Body { documents: [] }) }
  }) == some("a chapter that's counted is saved")
}

test "a count can't skip a number" {
  expect broken_by(state => {
    state.books.put("lp", Book { chapter_count: 3 })
    state.add_chapter("lp", job("four"), Moment.epoch())
  }) == some("a chapter that's counted is saved")
}

test "a heading or a body can't be saved outside its book's count" {
  key: ChapterKey = each(("lp", 0), ("lp", 3), ("new", 1))
  rule = some("a chapter that's saved is counted")
  expect broken_by(state => state.headings.put(key, heading)) == rule
  expect broken_by(state => state.bodies.put(key, Body { documents: [] })) == rule
}
