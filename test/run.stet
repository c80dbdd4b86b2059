// Runs the built server, for what a simulation can't show: real sockets and the largest documents.
// PROGRAM holds the program's path, and PORT a free port.
import exec
import json
import net
import settings
import streams

const max_document_size = 1 << 20
const max_claims = 10_000

type Editor { socket: net.Conn, lines: streams.LineReader }

fn Editor.new(port: net.Port) -> Editor {
  Editor {
    socket: net.connect("127.0.0.1", port),
    lines: streams.LineReader.new_fail_fast(8 << 20),
  }
}

fn Editor.send(self, line: Str) { @socket.add("{line}\n") }

fn Editor.start_open(self, id: Int, text: Str) {
  @send(`{"id":` + "{id}" + `,"call":"open","document":"d","text":` + json.quote(text) + "}")
}

// Skips lines until a call ends, and checks that its last line contains `wanted`.
fn Editor.expect_end(edit self, wanted: Str) {
  while @socket.next_line(edit @lines) {
    line = @lines.line()
    if not line.starts_with(`{"event":"done"`) and not line.starts_with(`{"event":"error"`) {
      continue
    }

    if not line.contains(wanted) { panic("wanted {wanted}, but got {line.utf8_lossy()}") }
    return
  }

  panic("the connection closed before {wanted}")
}

// Each claim builds on all the earlier ones, and the last has a fault.
fn most_claims() -> Text {
  var text = "1. A clamp comprising a base.\n"
  for number in 2..max_claims {
    text.add("{number}. The clamp of any preceding claim, wherein the base has a pin{number}.\n")
  }

  text + "{max_claims}. The clamp of any preceding claim, wherein the pin2 is flat."
}

// Each claim is headed in one of three ways, and has a reference that wraps onto a new line.
fn longest_listing() -> Text {
  var text = "Claim 1 (original): A clamp.\n"
  for number in 2..=max_claims {
    heading = ["Claim {number} (new):", "Claim {number}.", "{number} [Withdrawn]"][number % 3]
    text.add("{heading} A clamp according to\nclaim {number - 1}.\n")
  }

  text
}

fn run_largest_listings(port: net.Port) {
  var editor = Editor(port)
  editor.start_open(1, longest_listing())
  editor.expect_end(`"claims":10000`)
  editor.send(`{"id":2,"call":"check","document":"d"}`)
  editor.expect_end(`"claims":10000,"faults":0}`)
  editor.send(`{"id":5,"call":"check","document":"d","skip_withdrawn":true}`)
  editor.expect_end(`"claims":6667,"skipped":3333,"faults":0}`)
  editor.send(`{"id":3,"call":"renumber","document":"d","delete":[5000]}`)
  editor.expect_end(`"claims":9999,"faults":1}`)

  // None of these statuses is closed.
  editor.start_open(4, "1. A" + "\n2 (new".repeat((max_document_size - 4) / 7))
  editor.expect_end(`"claims":1}`)

  // Only the unread references in this claim are reported.
  editor.start_open(6, "1. (Withdrawn) " + "the x, claim ".repeat((max_document_size - 15) / 13))
  editor.expect_end(`"claims":1}`)
  editor.send(`{"id":7,"call":"check","document":"d","skip_withdrawn":true,"implied":true}`)
  editor.expect_end(`"claims":0,"skipped":1,"faults":80658}`)
}

fn run_largest_documents(port: net.Port) {
  var editor = Editor(port)
  editor.start_open(1, most_claims())
  editor.expect_end(`"claims":10000`)
  editor.send(`{"id":2,"call":"check","document":"d","trace":true}`)
  editor.expect_end(`"claims":10000,"faults":1}`)
  editor.send(`{"id":3,"call":"renumber","document":"d","delete":[2,5000]}`)
  editor.expect_end(`"claims":9998,"faults":0}`)

  editor.start_open(4, "1.  " + "the x ".repeat((max_document_size - 4) / 6))
  editor.expect_end(`"claims":1}`)
  editor.send(`{"id":5,"call":"check","document":"d"}`)
  editor.expect_end(`"faults":174762}`)

  // Each of these phrases has struck text inside it, and begins with a preposition.
  editor.start_open(7, "1.  " + "the v[[]]ia ".repeat((max_document_size - 4) / 12))
  editor.expect_end(`"claims":1}`)
  editor.send(`{"id":8,"call":"check","document":"d"}`)
  editor.expect_end(`"faults":87381}`)

  // None of these brackets is closed.
  editor.start_open(9, "1. A" + "[[\n".repeat((max_document_size - 4) / 3))
  editor.expect_end(`"claims":1}`)

  // These figures never come to a name.
  editor.start_open(10, "1. A kit of claims " + "1,".repeat((max_document_size - 19) / 2))
  editor.expect_end("more than 256 references")

  // JSON spells each of these in six bytes.
  editor.start_open(6, "1. " + "\u{1}".repeat(max_document_size - 3))
  editor.expect_end(`"claims":1}`)
  editor.send("x".repeat(8 * max_document_size))
  editor.expect_end("a line can't be over")
}

fn run_most_unread_and_labeled(port: net.Port) {
  var editor = Editor(port)
  editor.start_open(1, "1.  " + "claim ".repeat((max_document_size - 4) / 6))
  editor.expect_end(`"claims":1}`)
  editor.send(`{"id":2,"call":"check","document":"d"}`)
  editor.expect_end(`"faults":174762}`)
  editor.send(`{"id":3,"call":"renumber","document":"d"}`)
  editor.expect_end(`"faults":174762}`)

  editor.start_open(4, "1. " + "a x (A), a x (B), ".repeat(29_000) + "the x (C), ".repeat(47_000))
  editor.expect_end(`"claims":1}`)
  editor.send(`{"id":5,"call":"check","document":"d"}`)
  editor.expect_end(`"faults":47000}`)
}

fn run_longest_figures_and_cancellations(port: net.Port) {
  var editor = Editor(port)
  editor.start_open(1, "1. A kit of claims " + "100,".repeat((max_document_size - 19) / 4))
  editor.expect_end("more than 256 references")

  // This is one amount, whose unit isn't known.
  amount = "1" + ",000".repeat((max_document_size - 40) / 4)
  editor.start_open(2, "1. A.\n2. A kit of claim 1 and {amount} K")
  editor.expect_end(`"claims":2}`)
  editor.send(`{"id":3,"call":"renumber","document":"d"}`)
  editor.expect_end(`"claims":2,"faults":1}`)

  numbers = List.filled_by(150_000, at => "{at + 2}").join(",")
  editor.start_open(4, "1. A.\n{numbers} (Withdrawn) Canceled.")
  editor.expect_end(`"claims":1}`)

  // Each "claim" here is unread, and each set is missing.
  editor.start_open(5, "1. " + "the set of claim, ".repeat(58_000))
  editor.expect_end(`"claims":1}`)
  editor.send(`{"id":6,"call":"check","document":"d"}`)
  editor.expect_end(`"faults":116000}`)
}

// Each claim builds on all the earlier ones, and the next to last brings in a second spring.
fn most_implied() -> Text {
  var text = "1. A clamp for loading a coil spring.\n"
  for number in 2..=max_claims {
    part = if number == max_claims - 1 { "leaf" } else { "coil" }
    text.add(
      "{number}. The clamp of any preceding claim, with a {part} spring on the loaded spring.\n"
    )
  }

  text
}

fn run_most_implied(port: net.Port) {
  var editor = Editor(port)
  editor.start_open(1, most_implied())
  editor.expect_end(`"claims":10000`)
  editor.send(`{"id":2,"call":"check","document":"d","implied":true}`)
  editor.expect_end(`"claims":10000,"faults":2}`)

  editor.start_open(3, "1. A z, " + "a w y, a x y, ".repeat(37_000) + "the y, ".repeat(75_000))
  editor.expect_end(`"claims":1}`)
  editor.send(`{"id":4,"call":"check","document":"d","implied":true}`)
  editor.expect_end(`"faults":75000}`)
}

fn run_beside_an_endless_call(port: net.Port) {
  var editor = Editor(port)
  editor.start_open(1, most_claims())
  editor.expect_end(`"id":1`)
  editor.send(`{"id":2,"call":"expand","document":"d","claim":10000}`)

  // Other editors are served while this one isn't reading, even after they stop sending.
  var others = List.filled_by(100, _ => Editor(port))
  for other in others {
    other.start_open(1, "1. A clamp.\n2. The vise of claim 1.")
    other.send(`{"id":2,"call":"check","document":"d"}`)
    _ = Net.shutdown(other.socket)
  }

  for edit other in others {
    other.expect_end(`"id":1`)
    other.expect_end(`"faults":1}`)
  }

  // It can also write more than the sockets hold before it reads again.
  editor.start_open(3, "1. " + "\u{1}".repeat(max_document_size - 3))
  editor.expect_end(`"id":3,"version":2`)
  editor.send(`{"id":4,"call":"cancel","target":2}`)
  editor.expect_end(`"id":2,"code":"canceled"`)
  editor.expect_end(`"id":4`)
}

fn main() {
  program = Env.get("PROGRAM") else panic("PROGRAM isn't set")
  port = settings.port("PORT") else panic("PORT isn't set")
  command = exec.any_program(program, ["--listen", "127.0.0.1:{port}"])
  :started(server) = exec.start(command, exec.Start { output: :pipe, error: :inherit })
    else panic("the server didn't start")
  if Exec.stream(server, :output)?.next() is none { panic("the server didn't start") }

  run_largest_documents(port)
  run_largest_listings(port)
  run_most_unread_and_labeled(port)
  run_longest_figures_and_cancellations(port)
  run_most_implied(port)
  run_beside_an_endless_call(port)
  if exec.stop(server, :term, 10s) is not :exited(0) { panic("the server didn't stop cleanly") }
}
