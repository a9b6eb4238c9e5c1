// What the memory_ scripts share. Each checks that a server with little memory publishes every job
// that it acknowledges.
import exec
import io
import net
import ./driver { check, print, read_book, start_server }

// The server begins with no data, so that it has nothing else to spend its memory on.
pub fn with_small_server<R, E>(
  port: net.Port,
  limit: Setting,
  data: Path = "data",
  work: fn() -> R fails E,
) -> R {
  if io.exists(data) { io.remove_tree(data) }
  server = start_server(port, [exec.EnvVar { name: "STET_MEMORY", value: limit }], data)
  answer = work()
  _ = exec.stop(server, :term, 10s)
  answer
}

// Returns whether the job was acknowledged. A server that runs out of memory resets the connection.
pub fn offer(port: net.Port, queue: Str, title: Str, text: [u8], format: Str = "f") -> Bool {
  print(port, queue, title, text, format) catch _ { false }
}

// Offers a new server one job, and returns whether it was acknowledged. If so, its page has to
// reach the job's last line. Each port has its own data, so that servers can run side by side.
pub fn offer_alone(port: net.Port, limit: Setting, text: [u8], format: Str = "f") -> Bool {
  data: Path = "data-{port}"
  with_small_server(port, limit, data, () => {
    if not offer(port, "lp", "filler", concat([text, "\n the end"]), format) { return false }
    check(read_book("lp", 1, data)[0].contains("the end\n</pre>\n</main>"), "a page is cut")
    true
  })
}
