// What's in a book's volumes, and when they're written.
import server/scenarios { count_writes_containing, kill, set_disk_fault, start, wait }
import ../main { with_server }
import ./books { between, page, read_book, read_volumes, volume_ranges }
import ./data_folder { book_writes }
import ./sender {
  abort, accepted, begin, control_file, data_file, print, print_many, send, send_file,
}

with scenarios

test "a book is a volume too, with the headings and the text that its pages have" {
  with_server(() => {
    expect print("Sales", "Qty   100\n\u{c}End\n", "reports") and print(" ", "\u{c}\n", "reports")
    expect read_book("reports").size == 2

    [volume] = read_volumes("reports") else panic("there's one volume")
    byline = between(page("reports/chapter-0001.html"), "<small>", "</small>")
    date = between(byline, "Printed ", " ")
    expect volume.title == "reports, volume 1"
    expect volume.entries == ["1. Sales, {date}", "2. Untitled, {date}"]
    expect volume.sheets() == ["Qty   100\n", "End\n"] and volume.parts[0].contains(byline)
    expect volume.parts[1].contains("This job printed only blank paper.")
    expect page("reports/index.html").contains("'./volume-0001.epub'>Volume 1: chapters 1–2</a>")
  })
}

test "the 101st chapter begins a volume, and the first isn't written again" {
  set_time_limit(120s)
  with_server(() => {
    print_many(100)
    wait(1m)
    expect read_book().size == 100 and volume_ranges() == [(1, 100)]
    first_writes = count_writes_containing("lp, volume 1")

    expect print("Sales", "text") and read_book().size == 101
    earlier = read_volumes()
    expect earlier[1].entries.map(it => it.cut(',').0) == ["101. Sales"]
    expect page("lp/index.html").contains(">Volume 2: chapter 101<")

    expect print("Stock", "text") and read_book().size == 102
    expect volume_ranges() == [(1, 100), (101, 102)]
    expect page("lp/index.html").contains(">Volume 2: chapters 101–102<")
    expect read_volumes()[1].id == earlier[1].id and earlier[1].id != earlier[0].id
    expect count_writes_containing("lp, volume 1") == first_writes
  })
}

test "an aborted job changes no volume" {
  with_server(() => {
    expect print("a", "one") and read_book().size == 1
    writes = book_writes().volumes
    begin("vax")
    send_file("vax", control_file("Jaborted\nfdfA\nfdfB\n"))
    send_file("vax", data_file("dfA", "aborted text"))
    expect send("vax", abort) == accepted
    wait(1m)
    expect book_writes().volumes == writes and volume_ranges() == [(1, 1)]
  })
}

test "a sender doesn't wait for a volume, whose earlier copy stays whole meanwhile" {
  with_server(() => {
    expect print("a", "one") and read_book().size == 1
    set_disk_fault(:slow(1s))
    expect print("b", "two") and print("c", "three") and volume_ranges() == [(1, 1)]

    wait(1m)
    expect read_book().size == 3 and volume_ranges() == [(1, 3)]
  })
}

test "a volume that was written just before a kill isn't written again" {
  with_server(() => {
    expect print("a", "one") and read_book().size == 1
    set_disk_fault(:slow(100ms))
    expect print("b", "two")
    while volume_ranges() != [(1, 2)] { wait(10ms) }

    writes = book_writes().volumes
    kill()
    expect page("lp/index.html").count("<li>") == 1
    start([])
    wait(1m)
    expect read_book().size == 2 and book_writes().volumes == writes
  })
}
