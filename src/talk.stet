// Moves lines between one connection and its session.
import net
import tasks
import server/config
import server/listener { Connection }
import ./protocol
import ./session { Session, max_document_size }

// This fits the largest document even if JSON spells each of its bytes as \u0000 does.
const max_line_size = 7 * max_document_size

// A document that has been read takes up to about this many times the memory of its text.
const memory_per_text_byte = 64

pub const options: listener.Options = listener.Options {
  idle_timeout: 8h,  // An editor is silent while its user reads.
  read_timeout: 60s,
  shutdown_timeout: 4s,
  files_per_connection: 0,
  memory_per_connection: 1 << 20,
  limits: tasks.Limits { cpu: :per_slice(10s), memory: 512 << 20 },
}

pub fn handle_connection(edit connection: Connection) {
  var session = Session.new()
  loop {
    connection.mark_idle()
    match protocol.read_request(connection.read_line(max_line_size)) {
      :request(id, request) => {
        if request is :open(open) and not has_memory_for(open.text) { fail listener.EndReason.full }
        connection.send(session.handle(id, request))
      }
      :invalid(id, why) => connection.send(protocol.error_line(id, :bad_request, why))
      :foreign => return connection.send(closing("a request is a JSON object with an integer id"))
    }
  }
}

fn has_memory_for(text: Str) -> Bool {
  config.has_memory_for_growth(memory_per_text_byte * text.size)
}

// The listener calls this whenever a connection ends, unless handle_connection returned normally.
pub fn send_goodbye(socket: net.Conn, reason: listener.EndReason) {
  why = match reason {
    :full => "the server is full"
    :draining => "the server is shutting down"
    :idle => "the connection was silent for too long"
    :too_long => "a line can't be over {max_line_size} bytes"
    :stopped(_) | :closed | :aborted => return
  }

  _ = Net.write(socket, closing(why))
}

fn closing(why: Str) -> Text { protocol.error_line(none, :closing, why) }
