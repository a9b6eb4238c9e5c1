// The whole server against a plain model, which shares no code with it.
import server/scenarios { close, power_loss, start }
import ../main { with_server }
import ./books { read_book, read_front_page, read_volumes }
import ./sender { abort, accepted, begin, chapter_count, control_file, data_file, refused, send }

with scenarios

// One queue's name begins the other's, and with two file names, jobs often overlap.
table Sender | queue: Str {
  ann        | "lp"
  bob        | "lp"
  cat        | "lp2"
}

table Named | files: List<Text> {
  just_a    | ["dfA"]
  just_b    | ["dfB"]
  both      | ["dfB", "dfA"]
}

type Step = control(Named) | data_a | data_b | abort_job | hang_up | power_cut
type Steps = List<(Sender, Step)> where it.size <= 30

// What one sender has sent: each job's title and file names, and each file's text.
data Sent { jobs: List<(Text, List<Text>)> = [], texts: Map<Text, Text> = Map() }

// Removes the job that has all of its files, if there is one, and returns its title and text.
fn Sent.take_chapter(edit self) -> (Text, Text)? {
  at = try @jobs.find_where(((_, files)) => files.all(file => @texts.has(file)))
  (title, files) = @jobs.remove(at)
  var texts = List<Text>()
  for file in files {
    texts.push(@texts.swap_remove(file) else panic("it has this file"))
  }

  (title, texts.join("\n"))
}

fn check_against_model(steps: [(Sender, Step)]) {
  with_server(() => {
    var connected = Map<Sender, Sent>(), chapters = List<(Text, (Text, Text))>()
    for i, (sender, step) in steps {
      if not connected.has(sender) { begin(sender.name, sender.queue) }
      edit sent = connected.get_or_insert(sender, Sent {})
      var is_refused = false
      match step {
        :control(named) => {
          is_refused = sent.jobs.any(((_, files)) => files.any(file => named.files.has(file)))
          lines = named.files.map(file => "f{file}\n").join("")
          reply = send(sender.name, control_file("Jjob {i}\n{lines}"))
          expect reply == accepted + if is_refused { refused } else { accepted }
          sent.jobs.push(("job {i}", named.files))
        }
        :data_a | :data_b => {
          file = if step is :data_a { "dfA" } else { "dfB" }
          is_refused = sent.texts.has(file)
          reply = send(sender.name, data_file(file, "text {i}"))
          expect reply == if is_refused { refused } else { accepted.repeat(2) }
          sent.texts[file] = "text {i}"
        }
        :abort_job => {
          expect send(sender.name, abort) == accepted
          sent = Sent {}
        }
        :hang_up | :power_cut => {}
      }

      if step is :power_cut {
        power_loss()
        start([])
        for each_sender, _ in connected { close(each_sender.name) }
        connected.clear()
      } else if is_refused or step is :hang_up {
        close(sender.name)
        connected.swap_remove(sender)
      } else if sent.take_chapter() is some(chapter) {
        chapters.push((sender.queue, chapter))
      }
    }

    for queue in ["lp", "lp2"] {
      book = chapters.filter(it => it.0 == queue).map(it => it.1)
      expect read_book(queue) == book and chapter_count(queue) == book.size
      expect read_volumes(queue).flat_map(it => it.sheets()).join("")
        == book.map(it => "{it.1}\n").join("")
    }

    // Going back from the newest chapter, each book is listed when it's first met.
    var entries = List<(Text, Int, Text)>()
    for (queue, (title, _)) in chapters.reversed() {
      if entries.any(it => it.0 == queue) { continue }
      entries.push((queue, chapters.count(it => it.0 == queue), title))
    }

    expect read_front_page() == entries
  })
}

test "whatever three senders do, the books have just the chapters that the rules give" (
  steps: Steps,
) {
  check_against_model(steps)
}

// Generated steps seldom stay with one sender for long, so here they all do.
test "whatever one sender does, its book has just the chapters that the rules give" (steps: Steps) {
  check_against_model(steps.map(((_, step)) => (Sender.ann, step)))
}
