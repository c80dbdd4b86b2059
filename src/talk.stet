// Moves lines between one connection and its session.
import net
import tasks
import server/config
import server/listener { Connection, EndReason }
import ./protocol
import ./session { Session, max_document_size }

// This fits the largest document even if JSON spells each of its bytes as \u0000 does.
const max_line_size = 7 * max_document_size

// Reading a document can take about this many times the memory of its text.
const memory_per_text_byte = 192

pub const options: listener.Options = listener.Options {
  idle_timeout: 8h,  // An editor is silent while its user reads.
  read_timeout: 60s,
  shutdown_timeout: 4s,
  files_per_connection: 0,
  memory_per_connection: 1 << 20,
  limits: tasks.Limits { cpu: :per_slice(10s), memory: 512 << 20 },
}

// Nothing wakes this, since a connection only ever waits for its own editor.
const no_news = tasks.Notify.new()

pub fn handle_connection(edit connection: Connection) fails EndReason {
  var session = Session.new()
  loop {
    line = read_line(edit connection, session) catch reason {
      // An editor that has sent its last request still gets the answers, as it does in a shutdown.
      if reason is :closed | :draining {
        while session.is_busy() { advance(edit connection, edit session) }
        connection.mark_idle()
      }

      fail reason
    }

    if line is some(bytes) {
      send(edit connection, match protocol.read_request(bytes) {
        :request(_, :open(open)) if not has_memory_for(open.text) => fail EndReason.full
        :request(id, request) => session.handle(id, request)
        :invalid(id, why, opened) => session.refuse(id, why, opened)
        :foreign =>
          return send(edit connection, closing("a request is a JSON object with an integer id"))
      })
    }

    advance(edit connection, edit session)
  }
}

// Waits for a line if the session has nothing else to do, and otherwise only looks for one.
fn read_line(edit connection: Connection, session: Session) -> List<u8>? fails EndReason {
  if not session.is_busy() {
    connection.mark_idle()
    return connection.read_line(max_line_size)
  }

  if not has_line(connection) {
    _ = connection.wait_for_more_input_or(no_news, 0s, () => false)
  }

  if has_line(connection) { connection.read_line(max_line_size) } else { none }
}

// A line that's too long counts, so that reading it fails.
fn has_line(connection: Connection) -> Bool {
  connection.buffered().find('\n') is not none or connection.buffered_size() > max_line_size + 1
}

fn advance(edit connection: Connection, edit session: Session) fails EndReason {
  send(edit connection, session.advance())
  if not tasks.yield_now() { fail EndReason.aborted }
}

// This goes on reading, since an editor may write a large document before it reads again.
fn send(edit connection: Connection, lines: Str) fails EndReason {
  if lines != "" { connection.send_while_reading(lines, 2 * max_line_size) }
}

fn has_memory_for(text: Str) -> Bool {
  config.has_memory_for_growth(memory_per_text_byte * text.size)
}

// The listener calls this whenever a connection ends, unless handle_connection returned normally.
pub fn send_goodbye(socket: net.Conn, reason: EndReason) {
  why = match reason {
    :full => "the server is full"
    :draining => "the server is shutting down"
    :idle => "the connection was silent for too long"
    :too_long => "a line can't be over {max_line_size} bytes"
    :stopped(_) | :closed | :aborted => return
  }

  _ = Net.write(socket, closing(why))
}

fn closing(why: Str) -> Text { protocol.error_line(none, :closing, why) }
