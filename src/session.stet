// One editor's documents. Nothing is shared between connections, and nothing here waits.
import ./patent { Patent }
import ./protocol { Done, Open, Refusal, Request }
import ./source { Unreadable }

pub const max_document_size = 1 << 20
const max_documents = 64
const max_held_size = 8 << 20

// Versions count the documents that a session has opened, so no two have the same one.
type Document { version: Int, patent: Frozen<Patent> }

pub type Session { documents: Map<Text, Document> = Map(), last_version: Int = 0 }

pub fn Session.new() -> Session { Session {} }

// Returns the lines to send at once.
pub fn Session.handle(edit self, id: Int, request: Request) -> Text {
  @try_request(id, request) catch refusal { protocol.line(id, :error(refusal)) }
}

fn Session.try_request(edit self, id: Int, request: Request) -> Text fails Refusal {
  match request {
    :open(open) => protocol.line(id, :done(@open(open)))
    :close(close) => {
      if @documents.swap_remove(close.document) is none { fail unknown_document() }
      protocol.line(id, :done(Done {}))
    }
  }
}

fn Session.open(edit self, request: Open) -> Done fails Refusal {
  // If the new text is refused, later calls mustn't answer for the old text in its place.
  @documents.swap_remove(request.document)

  if request.text.size > max_document_size {
    fail over_limit("a document can't be over {max_document_size} bytes")
  }

  if @documents.size == max_documents or @held_size() + request.text.size > max_held_size {
    fail over_limit("this connection holds too many documents, or too much text")
  }

  patent = Patent.parse(request.text) catch Unreadable(e) {
    fail Refusal { code: :unreadable, message: e.message }
  }

  @last_version += 1
  done = Done { version: @last_version, claims: patent.claims.size }
  @documents[request.document] = Document { version: @last_version, patent: Frozen.of(patent) }
  done
}

fn Session.held_size(self) -> Int {
  @documents.values().sum(document => document.patent.text.size)
}

fn unknown_document() -> Refusal {
  Refusal { code: :unknown_document, message: "that document isn't open" }
}

fn over_limit(message: Str) -> Refusal { Refusal { code: :over_limit, message } }
