import json
import ./protocol { Cancel, Check, Close }

fn Session.open_text(edit self, name: Str, text: Str) -> Text {
  @handle(0, :open(Open { id: 0, document: name, text }))
}

fn Session.start_check(edit self, id: Int, name: Str) -> Text {
  @handle(id, :check(Check { id, document: name }))
}

fn Session.finish(edit self) -> Text {
  var output = ""
  while @is_busy() { output.add(@advance()) }
  output
}

test "a running call's id can't be used again" {
  var session = Session.new()
  _ = session.open_text("d", "1. A clamp.")
  expect session.start_check(1, "d") == ""
  expect session.start_check(1, "d") == id_in_use(1)
  expect session.refuse(1, "bad") == id_in_use(1)
  expect session.finish().count(`"done"`) == 1
  expect session.start_check(1, "d") == ""
}

test "a refused text closes the document that it was to replace" {
  var session = Session.new()
  _ = session.open_text("d", "1. A clamp.")
  expect session.open_text("d", each("", "x".repeat(max_document_size + 1))).contains(`"error"`)
  expect session.start_check(1, "d").contains("unknown_document")
}

test "a document in which no claim survives is refused" {
  var session = Session.new()
  text = each("1-5. (Canceled)", "1: A clamp.\n2: (Canceled)\n3: The clamp of claim 2.")
  expect session.open_text("d", text).contains(`"code":"unreadable"`)
}

test "calls and documents are limited" {
  var session = Session.new()
  for at in 0..max_documents {
    expect session.open_text("d{at}", "1. A clamp.").contains(`"done"`)
  }

  expect session.open_text("another", "1. A clamp.").contains("over_limit")
  expect session.open_text("d0", "1. A vise.").contains(`"done"`)

  for id in 1..=max_calls { expect session.start_check(id, "d0") == "" }
  expect session.start_check(99, "d0").contains("over_limit")
}

test "old versions count toward the limit on text until their calls end" {
  var session = Session.new()
  largest = " ".repeat(max_document_size - 5) + "\n1. A"
  for version in 1..=max_held_size / max_document_size {
    expect session.open_text("d", largest).contains(`"done"`)
    expect session.start_check(version, "d") + session.start_check(-version, "d") == ""
  }

  expect session.open_text("d", largest).contains("over_limit")
  _ = session.finish()
  expect session.open_text("d", largest).contains(`"done"`)
}

type ClaimCount = Int where 1 <= it <= 40
type Kind = check | check_implied | check_skipping | expand | renumber
type Action = open(ClaimCount) | close | call(Kind) | cancel(back: u8) | advance

// Each kind of call has more to say about a longer document, and none is over in one step.
fn branching_claims(count: Size) -> Text {
  later = List.filled_by(count, at => {
    status = if at % 3 == 1 { "(Withdrawn) " } else { "" }
    "{at + 2}. {status}The vise of claims 0 to {at + 1}.\n"
  })

  "1. A clamp with a bench vise.\n" + later.join("")
}

fn Kind.request(self, id: Int) -> Request {
  match self {
    :check => :check(Check { id, document: "d" })
    :check_implied => :check(Check { id, document: "d", implied: true })
    :check_skipping => :check(Check { id, document: "d", skip_withdrawn: true })
    :expand => :expand(protocol.Expand { id, document: "d", claim: 7 })
    :renumber => :renumber(protocol.Renumber { id, document: "d", delete: [2] })
  }
}

test "a short call ends while all the others go on" {
  var session = Session.new()
  _ = session.open_text("d", branching_claims(60))
  for id in 1..max_calls {
    expect session.handle(id, :expand(protocol.Expand { id, document: "d", claim: 61 })) == ""
  }

  _ = session.open_text("d", "1. A pin.\n2. A nut.\n7. A kit.")
  expect session.handle(99, each(Kind.all).request(99)) == ""
  var output = ""
  for _ in 0..10 { output.add(session.advance()) }
  expect output.count(`"done"`) == 1 and output.contains(`{"event":"done","id":99,`)
}

test "each call ends once, and sends what it would have sent alone" (actions: List<Action>) {
  var session = Session.new(), output = "", expected = Map<Int, Text>(), canceled = Set<Int>()
  var text: Text? = none
  taken = actions.first_items(max_calls)
  for id, action in taken {
    output.add(match action {
      :open(count) => {
        text = branching_claims(count)
        session.handle(id, :open(Open { id, document: "d", text: branching_claims(count) }))
      }
      :close => {
        text = none
        session.handle(id, :close(Close { id, document: "d" }))
      }
      :call(kind) => {
        if text is some(current) {
          var alone = Session { last_version: session.last_version - 1 }
          _ = alone.open_text("d", current)
          expected[id] = alone.handle(id, kind.request(id)) + alone.finish()
        }

        session.handle(id, kind.request(id))
      }
      :cancel(back) => {
        canceled.add(id - back)
        session.handle(id, :cancel(Cancel { id, target: id - back }))
      }
      :advance => session.advance()
    })
  }

  output.add(session.finish())
  by_id = output.lines().group_by(line => json.parse(line).at("id").int())
  for id, action in taken {
    if action is :advance { continue }
    lines = by_id.get(id) else panic("call {id} had no answer")
    expect lines.find_where(line => line.contains(`"done"`) or line.contains(`"error"`))
      == lines.size - 1

    alone = (expected.get(id) else continue).lines()
    if canceled.has(id) and lines[lines.size - 1].contains(`"canceled"`) {
      expect lines[..lines.size - 1] == alone[..lines.size - 1]
    } else {
      expect lines == alone
    }
  }
}

const scraps: List<Text> = [
  "\n2. |\n3. |\n5.|\n4-6. |(Canceled)|(|)|claim |claims |1|2|3| |-|–| to | or | and |, |.|[deleted]",
  "the |said |a |any |of |at least |one |more |first |second |preceding |next |above |plurality ",
  "spring|s |ing |ed |wherein |is |'|é|\u{301}|\u{ad}|ﷺ|\u{a0}|\u{feff}|%|\n",
].flat_map(row => row.split('|').map(scrap => copy scrap))

test "every call on any text comes to an end" (picks: List<u8>, tail: Text) {
  var session = Session.new()
  text = "1. " + picks.map(pick => scraps[pick % scraps.size][..]).join("") + tail
  if session.open_text("d", text).contains("unreadable") { return }

  _ = session.handle(1, :check(Check { id: 1, document: "d", trace: true }))
  _ = session.handle(5, :check(Check { id: 5, document: "d", implied: true }))
  _ = session.handle(2, :expand(protocol.Expand { id: 2, document: "d", claim: 2 }))
  _ = session.handle(3, :renumber(protocol.Renumber { id: 3, document: "d", delete: [1] }))
  _ = session.handle(4, :renumber(protocol.Renumber { id: 4, document: "d" }))
  expect session.finish().contains(`{"event":"done","id":4,`)
}
