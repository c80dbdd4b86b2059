// One editor's documents and running calls, which no other connection shares. Each call does its
// work in short steps, and the calls take turns.
import cores
import ./check { Checker }
import ./expand { Expander }
import ./patent { Patent }
import ./protocol { Done, Event, Open, Refusal, Request }
import ./renumber { Renumberer }
import ./source { Unreadable }

pub const max_document_size = 1 << 20
const max_documents = 64
const max_held_size = 8 << 20
const max_calls = 64

// A batch of steps ends at either limit, so that new requests are soon read.
const steps_per_batch = 32
const bytes_per_batch = 32 << 10

// Versions count the documents that a session has opened, so no two have the same one.
type Document { version: Int, patent: Frozen<Patent> }

type Job = check(Checker) | expand(Expander) | renumber(Renumberer)

// A call keeps the version that it began with, even if the document is replaced or closed.
type Call { id: Int, document: Document, job: Job }
  claim @job.fits(@document.patent.value)

spec fn Job.fits(self, patent: Patent) -> Bool {
  match self {
    :check(_) => true
    :expand(expander) => expander.fits(patent)
    :renumber(renumberer) => renumberer.fits(patent)
  }
}

pub type Session {
  documents: Map<Text, Document> = Map(),
  last_version: Int = 0,
  calls: Deque<Call> = Deque(),
}
  // Running calls have different ids, so an event or a cancel is never taken for another call's.
  claim @calls.items().all_distinct(call => call.id)

pub fn Session.new() -> Session { Session {} }

pub fn Session.is_busy(self) -> Bool { not @calls.is_empty() }

// Answers a request or starts a call for it, and returns the lines to send at once.
pub fn Session.handle(edit self, id: Int, request: Request) -> Text {
  if request is :open(open) { @forget(open.document) }
  if @is_running(id) { return id_in_use(id) }
  @try_request(id, request) catch refusal { protocol.line(id, :error(refusal)) }
}

// Answers a request that couldn't be read.
pub fn Session.refuse(edit self, id: Int, why: Str, opened: Text? = none) -> Text {
  if opened is some(name) { @forget(name) }
  if @is_running(id) { id_in_use(id) } else { protocol.error_line(id, :bad_request, why) }
}

// Every `open` begins with this, so that if it's refused, later calls don't answer for the old
// text.
fn Session.forget(edit self, name: Str) { @documents.swap_remove(name) }

// Runs a batch of the calls' steps, and returns the lines that they made.
pub fn Session.advance(edit self) -> Text {
  var output = ""
  for _ in 0..steps_per_batch {
    var call = @calls.pop_front() else break
    events = call.step()
    for event in events { output.add(protocol.line(call.id, event)) }
    if events.last() is not some(:done(_)) { @calls.push_back(call) }
    if output.size >= bytes_per_batch { break }
  }

  output
}

fn Call.step(edit self) -> List<Event> {
  claim @id == old @id and identical(@document, old @document)

  patent = @document.patent
  var events = match edit @job {
    :check(checker) => checker.step(patent.value)
    :expand(expander) => expander.step(patent.value)
    :renumber(renumberer) => renumberer.step(patent.value)
  }

  if edit events.last() is some(:done(done)) { done.version = @document.version }
  events
}

fn Session.is_running(self, id: Int) -> Bool { @calls.any(call => call.id == id) }

// This error has no id, or it would seem to end the call that's still running.
fn id_in_use(id: Int) -> Text {
  protocol.error_line(none, :bad_request, "the id {id} belongs to a call that's still running")
}

fn Session.try_request(edit self, id: Int, request: Request) -> Text fails Refusal {
  proved require not @is_running(id)

  match request {
    :open(open) => protocol.line(id, :done(@open(open)))
    :close(close) => {
      if @documents.swap_remove(close.document) is none { fail unknown_document() }
      protocol.line(id, :done(Done {}))
    }
    :check(check) => @start(id, check.document, patent => :check(Checker.new(patent, check)))
    :expand(expand) => @start(id, expand.document, patent => :expand(Expander.new(patent, expand)))
    :renumber(renumber) => {
      @start(id, renumber.document, patent => :renumber(Renumberer.new(patent, renumber)))
    }
    :cancel(cancel) => @cancel(cancel.target) + protocol.line(id, :done(Done {}))
  }
}

// Returns no lines, since all of a call's events come from its steps.
fn Session.start(edit self, id: Int, name: Str, new_job: fn(Patent) -> Job fails Refusal) -> Text
    fails Refusal {
  proved require not @is_running(id)

  document = copy (@documents.get(name) else fail unknown_document())
  if @calls.size == max_calls { fail over_limit("{max_calls} calls are running already") }
  job = new_job(document.patent.value)
  @calls.push_back(Call { id, document, job })
  ""
}

// Returns the call's last line. It's no error if the call has ended, since the editor can't know.
fn Session.cancel(edit self, target: Int) -> Text {
  if not @is_running(target) { return "" }
  @calls.retain(call => call.id != target)
  protocol.error_line(target, :canceled, "the call was canceled")
}

fn Session.open(edit self, request: Open) -> Done fails Refusal {
  if request.text.size > max_document_size {
    fail over_limit("a document can't be over {max_document_size} bytes")
  }

  if @documents.size == max_documents or @held_size() + request.text.size > max_held_size {
    fail over_limit("this connection holds too many documents, or too much text")
  }

  // A large document takes a fifth of a second, which other editors shouldn't have to wait out.
  parsed = cores.compute(
    () => Frozen.of(Patent.parse(request.text, request.about_claims))
  ) catch Unreadable(e) {
    fail Refusal { code: :unreadable, message: e.message }
  }

  patent = parsed else fail Refusal { code: :canceled, message: "the server stopped the call" }

  @last_version += 1
  done = Done { version: @last_version, claims: patent.claims.size }
  @documents[request.document] = Document { version: @last_version, patent }
  done
}

// Counts the text of the open documents, and of the old versions that calls still use.
fn Session.held_size(self) -> Int {
  held = @documents.values() + @calls.map(call => call.document)
  Map.of(held, document => (document.version, document.patent.text.sent_size())).values().sum()
}

fn unknown_document() -> Refusal {
  Refusal { code: :unknown_document, message: "that document isn't open" }
}

fn over_limit(message: Str) -> Refusal { Refusal { code: :over_limit, message } }
