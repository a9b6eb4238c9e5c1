// The server starts on data that an earlier program wrote.
import server/rules
import server/saved_state
import server/saved_state_disk
import server/scenarios {
  read_file, remove_file, run_command, send_sigterm, start, wait, write_file,
}
import ../control { Control }
import ../main { with_server, with_stopped_server }
import ../reader { open_volume }
import ../spool { Document, Job }
import ../state { database }
import ../volumes { Volume }
import ./books {
  front_path, page, read_book, read_front_page, read_volumes, volume_path, volume_ranges,
}
import ./data_folder { book_writes, copy_of, expect_idle_restart, while_stopped }
import ./sender { print, print_many }

with scenarios

// Saves a book as the server did before there were volumes, if its name is the number of chapters.
// Otherwise it leaves the book's volumes as they were saved before there were fingerprints.
fn old_server(name: Str) -> u8 {
  saved = Job {
    control: Control { title: "old", owner: "", host: "", prints: [] },
    documents: [Document { format: :plain, contents: copy "text".bytes }],
  }

  {
    with saved_state.Store = saved_state_disk.open_in(database, "data") {
      database.change(rules.no_caller(), (state, tx) => {
        if name.to_int() is some(count) {
          for _ in 0..count { state.add_chapter("lp", saved, tx.now) }
          state.mark_published("lp", Size(count))
        } else {
          for volume in state.known_volumes("lp") {
            state.record_volume("lp", Volume { ..volume, fingerprint: "" })
          }
        }
      })
    }
  } catch _ {
    return 1
  }

  0
}

fn with_old_book(chapter_count: Size, scenario: fn()) {
  with_stopped_server(old_server, () => {
    expect run_command("", program: "{chapter_count}").exit_code == 0
    scenario()
  })
}

test "an older book gets its volumes and links at the next start, and only then" {
  set_time_limit(120s)
  with_old_book(150, () => {
    start([])
    wait(1m)
    expect volume_ranges() == [(1, 100), (101, 150)]
    expect page("lp/index.html").contains(">Volume 1: chapters 1–100<")
    expect page("lp/index.html").contains(">Volume 2: chapters 101–150<")
    expect_idle_restart()
  })
}

test "whatever fails as the server starts, an older book gets its volume" {
  set_time_limit(120s)
  with_old_book(1, () => {
    simulate(() => {
      start([])
      wait(1s)
    })

    wait(1m)
    expect read_book().size == 1 and volume_ranges() == [(1, 1)]
  })
}

// The earlier program's contents were the same, but for this link.
fn make_books_older(folders: [Str]) {
  remove_file(front_path)
  for folder in folders {
    older =
      page("{folder}/index.html").replace("<nav><a href='../index.html'>All books</a></nav>\n", "")
    expect not older.contains("All books")
    write_file("data/books/{folder}/index.html", older)
  }
}

test "older books get their entries and links at the next start, and nothing else is written" {
  set_time_limit(120s)
  with_server(() => {
    print_many(150)
    expect print("Sales", "text", "b")
    wait(1m)
    written = while_stopped(() => {
      make_books_older(["lp", "b"])
      book_writes()
    })

    wait(1m)
    expect read_front_page() == [("b", 1, "Sales"), ("lp", 150, "report")]
    expect book_writes().chapter_pages == written.chapter_pages
    expect book_writes().volumes == written.volumes
  })
}

test "whatever fails as the server starts, an older book gets its entry and its link" {
  set_time_limit(120s)
  with_server(() => {
    expect print("Sales", "text") and read_book().size == 1
    send_sigterm()
    make_books_older(["lp"])
    simulate(() => {
      start([])
      wait(1s)
    })

    expect not page("lp/index.html").contains("All books") or read_file(front_path) is not none
    wait(1m)
    expect read_front_page() == [("lp", 1, "Sales")]
  })
}

test "a volume from before there were fingerprints is written again once, and nothing else is" {
  with_old_book(2, () => {
    start([])
    expect read_book().size == 2
    whole = copy_of(:books_folder)

    // A volume's ending is its ZIP comment, which has its size before it.
    bytes = whole[volume_path(1)]
    older = concat([bytes[..bytes.size - 84], [16, 0], "Chapters 1 to 2."])
    expect open_volume(older).id == read_volumes()[0].id
    written = while_stopped(() => {
      write_file(volume_path(1), older)
      expect run_command("", program: "forget fingerprints").exit_code == 0
      book_writes()
    })

    wait(1m)
    expect copy_of(:books_folder) == whole and book_writes().pages == written.pages
    expect_idle_restart()
  })
}
