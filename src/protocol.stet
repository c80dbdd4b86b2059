// The messages that pass between an editor and the server, each a line of JSON.
import format
import json { Json }
import ./references { Range }

pub type DocumentName = Text where 1 <= it.size <= 1024

pub type Request =
  | open(Open)
  | close(Close)
  | check(Check)
  | expand(Expand)
  | renumber(Renumber)
  | cancel(Cancel)

pub Request is Json { tag = :member("call") }

pub data Open { id: Int, document: DocumentName, text: Text, about_claims: Bool = false }
pub data Close { id: Int, document: DocumentName }

pub data Check {
  id: Int,
  document: DocumentName,
  claim: Int? = none,
  trace: Bool = false,
  implied: Bool = false,
  skip_withdrawn: Bool = false,
}

pub data Expand { id: Int, document: DocumentName, claim: Int, limit: Size? = none }

pub data Renumber {
  id: Int,
  document: DocumentName,
  delete: List<Int> = [],
  order: List<Int>? = none,
}

pub data Cancel { id: Int, target: Int }

// Each call's last event is `done` or `error`.
pub type Event =
  | fault(Fault)
  | traced(Traced)
  | implied(Implied)
  | checked(Checked)
  | skipped(Skipped)
  | chain(Chain)
  | renumbered(Renumbered)
  | done(Done)
  | error(Refusal)

pub Event is Json { tag = :member("event") }

pub type FaultKind =
  | deleted_claim
  | own_claim
  | later_claim
  | no_earlier_claim
  | unread_reference
  | not_introduced
  | ambiguous

// Some of the document's text, and its offsets in bytes.
pub data Excerpt { start: Int, end: Int, text: Text }

pub data Fault {
  claim: Int,
  kind: FaultKind,
  at: Excerpt,
  message: Text,
  numbers: Range? = none,  // The part of a reference that's at fault.
  phrase: Text? = none,
  chain: List<Int>? = none,    // One chain that's at fault, from its first claim to this one.
  parents: List<Int>? = none,  // Each of this claim's alternatives that has such a chain.
  candidates: List<NamedSource>? = none,
}

pub data Traced { claim: Int, at: Excerpt, phrase: Text, sources: List<Source> }
pub data Source { claim: Int, start: Int, end: Int }
pub data NamedSource { name: Text, claim: Int, start: Int, end: Int }

// `chain` is one that doesn't introduce the phrase, and the `reason` and `source` are that chain's.
pub data Implied {
  claim: Int,
  at: Excerpt,
  phrase: Text,
  chain: List<Int>,
  reason: Reason,
  source: NamedSource?,  // A property has none.
}

pub type Reason = short_form | action | property

pub data Checked { claim: Int, faults: Int }
pub data Skipped { claim: Int }

// A chain `is_broken` if its first claim has a faulty reference, so that its beginning is missing.
pub data Chain { chain: List<Int>, is_broken: Bool, text: Text }

pub data Renumbered { claim: Int, new_number: Int, text: Text }

pub data Done {
  version: Int? = none,
  claims: Int? = none,
  skipped: Int? = none,
  faults: Int? = none,
  chains: Int? = none,
  has_more: Bool? = none,
}

pub data Refusal { code: ErrorCode, message: Text }

pub type ErrorCode =
  | bad_request
  | unknown_document
  | unknown_claim
  | unreadable
  | over_limit
  | canceled
  | closing

// The id is none for an error that belongs to no call.
data Reply is Json { id: Int?, event: format.Flat<Event> }

pub fn line(id: Int?, take event: Event) -> Text {
  json.encode(Reply { id, event: format.Flat(event) }) + "\n"
}

pub fn error_line(id: Int?, code: ErrorCode, message: Str) -> Text {
  line(id, :error(Refusal { code, message }))
}

// A line is `foreign` if it has no id to answer, so that the peer may not be an editor at all.
// An `invalid` one has the name of the document that it was to open, if that much can be read.
pub type Incoming =
  | request(id: Int, request: Request)
  | invalid(id: Int, why: Text, opened: Text?)
  | foreign

pub fn read_request(bytes: [u8]) -> Incoming {
  message = json.parse(bytes) catch _ { return :foreign }
  id = message.at("id").as_int() else return :foreign
  request = message.root().decode_strict<Request>() catch e {
    is_open = message.at("call").as_text() == "open"
    return :invalid(id, "{e}", if is_open { message.at("document").as_text() } else { none })
  }

  :request(id, request)
}
