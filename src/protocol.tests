expect parse_command("\u{1}lp") == :print_waiting_jobs
expect parse_command("\u{3}SYS$PRINT") == :send_queue_state("sys$print")
expect parse_command("\u{4}lp ann 17") == :send_queue_state("lp")
expect parse_command("\u{5}lp root 17") == :remove_jobs

test "a line needs a known command, and a queue name of 1 to 64 printable characters" {
  expect parse_command("\u{3}{"q".repeat(64)}") is not none
  expect parse_command("\u{3}{"q".repeat(65)}") is none
  expect parse_command(each("", "\u{3}", "\u{6}lp", "HELLO there", "\u{3}l\u{0}p", "\u{3}é"))
    is none
}
