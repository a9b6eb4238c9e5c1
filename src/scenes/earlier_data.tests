// The server starts on data that an earlier program wrote. There's a section for each program.
import server/rules
import server/saved_state
import server/saved_state_disk
import server/scenarios {
  read_file, remove_file, run_command, send_sigterm, start, wait, write_file,
}
import ../control { Control }
import ../main { with_server, with_stopped_server }
import ../reader { open_volume }
import ../spool { Document, Job }
import ../state { database }
import ../volumes { Volume }
import ./books {
  front_path, page, read_book, read_front_page, read_volumes, volume_path, volume_ranges,
}
import ./data_folder { book_writes, copy_of, expect_idle_restart, while_stopped }
import ./sender { print, print_many }

with scenarios

// Only a program can open the store, so the scene gets one beside the server.
fn with_earlier_program(program: concurrent fn(), scenario: fn()) {
  with_stopped_server(_ => {
    program()
    0
  }, scenario)
}

fn run_earlier_program() { expect run_command("", program: "earlier").exit_code == 0 }

// ## Before volumes

// The book `lp` counts as published, but has no volumes recorded.
fn save_book_without_volumes(chapter_count: Size) {
  saved = Job {
    control: Control { title: "old", owner: "", host: "", prints: [] },
    documents: [Document { format: :plain, contents: copy "text".bytes }],
  }

  with saved_state.Store = saved_state_disk.open_in(database, "data") {
    database.change(rules.no_caller(), (state, tx) => {
      for _ in 0..chapter_count { state.add_chapter("lp", saved, tx.now) }
      state.mark_published("lp", chapter_count)
    })
  }
}

test "a book from before volumes gets its volumes and links at the next start, and only then" {
  set_time_limit(120s)
  with_earlier_program(
    () => save_book_without_volumes(150),
    () => {
      run_earlier_program()
      start([])
      wait(1m)
      expect volume_ranges() == [(1, 100), (101, 150)]
      expect page("lp/index.html").contains(">Volume 1: chapters 1–100<")
      expect page("lp/index.html").contains(">Volume 2: chapters 101–150<")
      expect_idle_restart()
    },
  )
}

test "whatever fails as the server starts, a book from before volumes gets its volume" {
  set_time_limit(120s)
  with_earlier_program(
    () => save_book_without_volumes(1),
    () => {
      run_earlier_program()
      simulate(() => {
        start([])
        wait(1s)
      })

      wait(1m)
      expect read_book().size == 1 and volume_ranges() == [(1, 1)]
    },
  )
}

// ## Before the front page

// That program's contents were the same, but for the link.
fn remove_front_page_and_links(folders: [Str]) {
  remove_file(front_path)
  for folder in folders {
    unlinked =
      page("{folder}/index.html").replace("<nav><a href='../index.html'>All books</a></nav>\n", "")
    expect not unlinked.contains("All books")
    write_file("data/books/{folder}/index.html", unlinked)
  }
}

test "books from before the front page get their entries and links, and nothing else is written" {
  set_time_limit(120s)
  with_server(() => {
    print_many(150)
    expect print("Sales", "text", "b")
    wait(1m)
    written = while_stopped(() => {
      remove_front_page_and_links(["lp", "b"])
      book_writes()
    })

    wait(1m)
    expect read_front_page() == [("b", 1, "Sales"), ("lp", 150, "report")]
    expect book_writes().chapter_pages == written.chapter_pages
    expect book_writes().volumes == written.volumes
  })
}

test "whatever fails as the server starts, a book from before the front page gets its entry and link" {
  set_time_limit(120s)
  with_server(() => {
    expect print("Sales", "text") and read_book().size == 1
    send_sigterm()
    remove_front_page_and_links(["lp"])
    simulate(() => {
      start([])
      wait(1s)
    })

    expect not page("lp/index.html").contains("All books") or read_file(front_path) is not none
    wait(1m)
    expect read_front_page() == [("lp", 1, "Sales")]
  })
}

// ## Before fingerprints and turns

fn forget_fingerprints() {
  with saved_state.Store = saved_state_disk.open_in(database, "data") {
    database.change(rules.no_caller(), (state, _) => {
      for volume in state.fingerprinted_volumes("lp") {
        state.record_volume("lp", Volume { ..volume, fingerprint: "" })
      }
    })
  }
}

// A volume ends with its ZIP comment, and the two bytes before that give the comment's size.
fn without_fingerprint(volume: [u8], chapters: Str) -> List<u8> {
  comment_at = volume.find_bytes("{chapters}, ") else panic("the volume has a fingerprint")
  comment = "{chapters}."
  concat([volume[..comment_at - 2], u16(comment.size).le_bytes(), comment])
}

test "a volume from before fingerprints is written again once, and nothing else is" {
  with_earlier_program(
    () => forget_fingerprints(),
    () => {
      start([])
      print_many(2)
      expect read_book().size == 2
      whole = copy_of(:books_folder)

      earlier = without_fingerprint(whole[volume_path(1)], "Chapters 1 to 2")
      expect open_volume(earlier).id == read_volumes()[0].id
      written = while_stopped(() => {
        write_file(volume_path(1), earlier)
        run_earlier_program()
        book_writes()
      })

      wait(1m)
      expect copy_of(:books_folder) == whole and book_writes().pages == written.pages
      expect_idle_restart()
    },
  )
}
