expect parse_command("\u{1}lp") == :print_waiting_jobs
expect parse_command("\u{2}lp") == :receive_jobs("lp")
expect parse_command("\u{2}two words") is none
expect parse_command("\u{3}SYS$PRINT") == :send_queue_state("sys$print")
expect parse_command("\u{4}lp ann 17") == :send_queue_state("lp")
expect parse_command("\u{5}lp root 17") == :remove_jobs

test "a line needs a known command, and a queue name of 1 to 64 printable characters" {
  expect parse_command("\u{3}{"q".repeat(64)}") is not none
  expect parse_command("\u{3}{"q".repeat(65)}") is none
  expect parse_command(each("", "\u{3}", "\u{6}lp", "HELLO there", "\u{3}l\u{0}p", "\u{3}é"))
    is none
}

expect parse_subcommand("\u{1}") == :abort
expect parse_subcommand("\u{2}42 cfA017vax") == :control_file(42)
expect parse_subcommand("\u{3}007 dfA017vax") == :data_file(7, copy "dfA017vax".bytes)

test "a file needs a size in digits, and a name" {
  operands = each("", "5", "5 ", " df", "-5 df", "+5 df", "five df", "99999999999999999999 df")
  expect parse_subcommand("{each("\u{2}", "\u{3}")}{operands}") is none
  expect parse_subcommand(each("", "\u{4}5 df")) is none
}
