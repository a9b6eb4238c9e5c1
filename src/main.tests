// These tests run the real main on a simulated network, disk and clock.
import server/scenarios { checkpoint, send_sigterm, write_bytes }

with scenarios

fn with_server(scenario: fn()) {
  scenarios.run(main, settings: ["--listen", "127.0.0.1:8090"], scenario)
}

// Sends a command on a new connection, and returns what the server says before it hangs up.
fn ask(command: Str) -> Text {
  reply = write_bytes("asker", "{command}\n", 1s)
  expect reply.is_closed()
  scenarios.close("asker")
  reply.bytes().utf8_lossy()
}

test "a queue never has jobs to list, start or remove" {
  with_server(() => {
    expect ask("\u{3}lp") == "lp is a book of 0 chapters\nno entries\n"
    expect ask("\u{4}LP ann") == "lp is a book of 0 chapters\nno entries\n"
    expect ask("\u{1}lp") == ""
    expect ask("\u{5}lp root 17") == ""
  })
}

test "a shutdown doesn't wait for a silent client" {
  with_server(() => {
    _ = write_bytes("silent", "", 1s)
    since = checkpoint()
    send_sigterm()
    expect since.exit_codes() == [0]
    expect checkpoint().at - since.at < 1000
  })
}
