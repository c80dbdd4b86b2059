// Runs the built server, for what a simulation can't show: real sockets, speed and memory.
// PROGRAM holds the program's path, and PORT a free port.
import exec
import net
import settings

fn main() {
  program = Env.get("PROGRAM") else panic("PROGRAM isn't set")
  port = settings.port("PORT") else panic("PORT isn't set")
  command = exec.any_program(program, ["--listen", "127.0.0.1:{port}"])
  :started(server) = exec.start(command, exec.Start { output: :pipe, error: :inherit })
    else panic("the server didn't start")
  if Exec.stream(server, :output)?.next() is none { panic("the server didn't start") }

  editor = net.connect("127.0.0.1", port)
  editor.add(`{"id":1,"call":"open","document":"d","text":"1. A clamp."}` + "\n")
  reply = (editor.next() else []).utf8_lossy()
  if reply.trim() != `{"event":"done","id":1,"version":1,"claims":1}` { panic("wrong reply") }

  if exec.stop(server, :term, 10s) is not :exited(0) { panic("the server didn't stop cleanly") }
}
