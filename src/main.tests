// These tests run the real main on a simulated network and clock.
import json
import tasks
import server/scenarios { checkpoint, send_sigterm, write_bytes }
import ./samples { restricted_clamps }

fn with_server(scenario: fn()) {
  scenarios.run(main, settings: ["--listen", "127.0.0.1:8090"], scenario)
}

// Sends a line on the named connection, and returns the lines that arrive within a second.
fn send(connection: Str, line: Str) -> List<Text> {
  write_bytes(connection, "{line}\n", 1s).bytes().utf8_lossy().lines().map(reply => copy reply)
}

fn open_line(id: Int, text: Str) -> Text {
  json.object().put("id", id).put("call", "open").put("document", "d").text("text", text).finish()
}

test "an editor opens and closes a document that no other editor can reach" with scenarios {
  with_server(() => {
    expect send("a", open_line(1, "1. A clamp.\n2. (Canceled)\n3. A vise."))
      == [`{"event":"done","id":1,"version":1,"claims":2}`]

    close = `{"id":2,"call":"close","document":"d"}`
    unknown =
      `{"event":"error","id":2,"code":"unknown_document","message":"that document isn't open"}`
    expect send("b", close) == [unknown]
    expect send("a", close) == [`{"event":"done","id":2}`]
    expect send("a", close) == [unknown]
  })
}

test "a bad request is refused, and the connection carries on" with scenarios {
  with_server(() => {
    request = each(
      `{"id":1,"call":"dance"}`,
      `{"id":1,"call":"open","document":"d"}`,
      `{"id":1,"call":"close","document":"d","colour":"red"}`,
    )
    expect send("a", request)[0].starts_with(`{"event":"error","id":1,"code":"bad_request"`)
    expect send("a", open_line(2, "A clamp."))[0].contains(`"code":"unreadable"`)
  })
}

test "a line with no id closes the connection" with scenarios {
  with_server(() => {
    line = each("hello", "[1]", `{"call":"close","document":"d"}`)
    reply = write_bytes("a", "{line}\n{open_line(1, "1. A clamp.")}\n", 1s)
    expect reply.bytes().utf8_lossy().lines() == [
      `{"event":"error","code":"closing","message":"a request is a JSON object with an integer id"}`,
    ]
    expect reply.is_closed()
  })
}

test "a shutdown doesn't wait for an idle editor" with scenarios {
  with_server(() => {
    _ = send("a", open_line(1, "1. A clamp."))
    since = checkpoint()
    send_sigterm()
    expect since.exit_codes() == [0]
    expect checkpoint().at - since.at < 1000
  })
}

test "faults are streamed claim by claim" with scenarios {
  with_server(() => {
    _ = send("a", open_line(1, "1. A clamp.\n2. A clamp of claim 3."))
    expect send("a", `{"id":2,"call":"check","document":"d"}`) == [
      `{"event":"checked","id":2,"claim":1,"faults":0}`,
      `{"event":"fault","id":2,"claim":2,"kind":"later_claim","at":{"start":32,"end":33,"text":"3"},`
        + `"message":"refers to later claim 3","numbers":{"first":3,"last":3}}`,
      `{"event":"checked","id":2,"claim":2,"faults":1}`,
      `{"event":"done","id":2,"version":1,"claims":2,"faults":1}`,
    ]
  })
}

test "a short call overtakes a long one, which keeps the version that it began with"
    with scenarios {
  with_server(() => {
    _ = send(
      "a",
      open_line(1, List.filled_by(300, at => "{at + 1}. A clamp of claim 999.\n").join("")),
    )
    requests = [
      `{"id":2,"call":"check","document":"d"}`,
      open_line(3, "1. A vise."),
      `{"id":4,"call":"check","document":"d"}`,
    ]
    expect send("a", requests.join("\n")).filter(line => line.contains(`"done"`)) == [
      `{"event":"done","id":3,"version":2,"claims":1}`,
      `{"event":"done","id":4,"version":2,"claims":1,"faults":0}`,
      `{"event":"done","id":2,"version":1,"claims":300,"faults":300}`,
    ]
  })
}

test "a call whose editor isn't reading can be canceled, and doesn't hold up others"
    with scenarios {
  with_server(() => {
    _ = send(
      "a",
      open_line(1, List.filled_by(3000, at => "{at + 1}. A clamp of claim 0.\n").join("")),
    )
    begun = write_bytes("a", `{"id":2,"call":"check","document":"d"}` + "\n", 0s)
    expect send("b", open_line(1, "1. A vise.")).size == 1

    rest = write_bytes("a", `{"id":3,"call":"cancel","target":2}` + "\n", 1s)
    expect (begun.bytes() + rest.bytes()).utf8_lossy().lines().last_items(2) == [
      `{"event":"error","id":2,"code":"canceled","message":"the call was canceled"}`,
      `{"event":"done","id":3}`,
    ]
  })
}

test "calls go on while the next request is only partly sent" with scenarios {
  with_server(() => {
    _ = send("a", open_line(1, List.filled_by(300, at => "{at + 1}. A clamp.\n").join("")))
    reply =
      write_bytes("a", `{"id":2,"call":"check","document":"d"}` + "\n" + `{"id":3,"call":`, 1s)
    expect reply.bytes().utf8_lossy().lines().size == 301
    expect send("a", `"close","document":"d"}`) == [`{"event":"done","id":3}`]
  })
}

test "editors that work at once under one document name each get their own faults" with scenarios {
  with_server(() => {
    last_lines = simulate(only: [], () => tasks.map_index(3, editor => {
      opening = open_line(1, "1. A clamp" + " of claim 2".repeat(editor))
      send("editor-{editor}", opening + "\n" + `{"id":2,"call":"check","document":"d"}`).last()
        else ""
    }))

    expect last_lines.map(line => json.parse(line).at("faults").int()) == [0, 1, 2]
  })
}

test "a claim is expanded once for each alternative" with scenarios {
  with_server(() => {
    _ = send(
      "a",
      open_line(1, "1. A pin.\n2. The pin of claim 1, bent.\n3. The pin of claim 1 or 2, hot."),
    )
    expect send("a", `{"id":2,"call":"expand","document":"d","claim":3}`) == [
      `{"event":"chain","id":2,"chain":[1,3],"is_broken":false,"text":"A pin; hot."}`,
      `{"event":"chain","id":2,"chain":[1,2,3],"is_broken":false,"text":"A pin; bent; hot."}`,
      `{"event":"done","id":2,"version":1,"chains":2,"has_more":false}`,
    ]
  })
}

test "a preview of a renumbering leaves the document as it was" with scenarios {
  with_server(() => {
    _ = send("a", open_line(1, "1. A nut.\n2. A pin.\n3. The pin of claim 2."))
    expect send("a", `{"id":2,"call":"renumber","document":"d","delete":[1]}`) == [
      `{"event":"renumbered","id":2,"claim":2,"new_number":1,"text":"1. A pin."}`,
      `{"event":"renumbered","id":2,"claim":3,"new_number":2,"text":"2. The pin of claim 1."}`,
      `{"event":"done","id":2,"version":1,"claims":2,"faults":0}`,
    ]
    expect send("a", `{"id":3,"call":"check","document":"d"}`).last()
      == `{"event":"done","id":3,"version":1,"claims":3,"faults":0}`
  })
}

test "a shutdown cuts off a call that would never end" with scenarios {
  with_server(() => {
    later_claims = List.filled_by(99, at => "{at + 2}. The pin of any preceding claim.\n")
    _ = send("a", open_line(1, "1. A pin.\n" + later_claims.join("")))
    _ = write_bytes("a", `{"id":2,"call":"expand","document":"d","claim":100}` + "\n", 0s)
    since = checkpoint()
    send_sigterm()
    expect since.exit_codes() == [0]
    expect checkpoint().at - since.at <= 4000
  })
}

test "a text that can't be decoded closes the document that it was to replace" with scenarios {
  with_server(() => {
    _ = send("a", open_line(1, "1. A clamp."))
    half_a_character = `{"id":2,"call":"open","document":"d","text":"1. The \ud83d."}`
    expect send("a", half_a_character)[0].contains(`"code":"bad_request"`)
    expect send("a", `{"id":3,"call":"check","document":"d"}`)[0].contains("unknown_document")
  })
}

type Opening =
  | accepted
  | unreadable
  | half_character
  | null_text
  | no_text
  | extra_field
  | id_in_use

// The only claim has this number, which shows what text an answer is for.
fn Opening.lines(self, name: Str, number: Int) -> Text {
  text = "\"text\":\"{number}. A clamp.\""
  fields = match self {
    :accepted | :id_in_use => ",{text}"
    :unreadable => `,"text":"A clamp."`
    :half_character => `,"text":"\ud83d"`
    :null_text => `,"text":null`
    :no_text => ""
    :extra_field => ",{text},\"language\":\"en\""
  }

  running = if self == :id_in_use { `{"id":1,"call":"check","document":"long"}` + "\n" } else { "" }
  "{running}\{\"id\":1,\"call\":\"open\",\"document\":\"{name}\"{fields}}"
}

test "a check answers for the last text that was sent under its name, or for none" (
  openings: List<(Opening, Bool)>,
) with scenarios {
  with_server(() => {
    long = List.filled_by(40, at => "{at + 1}. A clamp.\n").join("")
    _ = send("a", open_line(1, long).replace(`"d"`, `"long"`))
    var latest = Map<Text, Int?>()
    for number, (opening, is_first) in openings.first_items(6) {
      sent_to = if is_first { "d" } else { "e" }
      _ = send("a", opening.lines(sent_to, number))
      latest[sent_to] = if opening == :accepted { number } else { none }

      for name, wanted in latest {
        answer = send("a", "\{\"id\":2,\"call\":\"check\",\"document\":\"{name}\"}")[0]
        expect json.parse(answer).at("claim").as_int() == wanted
      }
    }
  })
}

const insurance = """
  1. A method comprising receiving an insurance claim and a previous claim.
  2. The method of claim 1, wherein the previous claim is paid.
  3. The method of claim 1, wherein the previous claim is denied.
  """

// `value` is in JSON.
fn open_about_claims(value: Str) -> Text {
  open_line(1, insurance).trim_suffix("}") + `,"about_claims":` + value + "}"
}

test "a patent about insurance claims isn't garbled" with scenarios {
  with_server(() => {
    expect send("a", open_about_claims("true"))
      == [`{"event":"done","id":1,"version":1,"claims":3}`]

    checked = send("a", `{"id":2,"call":"check","document":"d","trace":true}`)
    expect checked.last() == `{"event":"done","id":2,"version":1,"claims":3,"faults":0}`
    expect checked.count(line => {
      line.ends_with(`"phrase":"previous claim","sources":[{"claim":1,"start":56,"end":72}]}`)
    }) == 2

    preview = send("a", `{"id":3,"call":"renumber","document":"d","order":[1,3,2]}`)
    expect preview.first_items(3).map(line => copy json.parse(line).at("text").text()) == [
      "1. A method comprising receiving an insurance claim and a previous claim.",
      "2. The method of claim 1, wherein the previous claim is denied.",
      "3. The method of claim 1, wherein the previous claim is paid.",
    ]
    expect preview.last() == `{"event":"done","id":3,"version":1,"claims":3,"faults":0}`
  })
}

test "about_claims holds for one version, and has to be a boolean" with scenarios {
  with_server(() => {
    check = `{"id":2,"call":"check","document":"d"}`
    _ = send("a", open_about_claims("true"))
    _ = send("a", each(open_line(1, insurance), open_about_claims("false")))
    found = send("a", check).filter(line => line.starts_with(`{"event":"fault"`))
    expect found.size == 2
    expect found[0].contains(`"claim":1,"kind":"unread_reference","at":{"start":46,"end":51,`)
    expect found[0].contains("about_claims") and not found[0].contains("numbers")
    expect found[1].contains(`"claim":1,"kind":"no_earlier_claim","at":{"start":56,"end":72,`)

    expect send("a", open_about_claims(`"yes"`))[0].contains(`"code":"bad_request"`)
    expect send("a", check)[0].contains("unknown_document")
  })
}

test "a check with implied runs beside one without" with scenarios {
  with_server(() => {
    text = """
      1. A clamp with a coil spring and a first pivot arm.
      2. The clamp of claim 1, wherein the spring is on the first arm and the steel spring is flat.
      """
    _ = send("a", open_line(1, text))
    lines = send(
      "a",
      `{"id":2,"call":"check","document":"d","implied":true}`
        + "\n"
        + `{"id":3,"call":"check","document":"d"}`,
    )

    implying = lines.filter(line => line.contains(`"id":2,`))
    expect implying[1..3] == [
      `{"event":"implied","id":2,"claim":2,"at":{"start":86,"end":96,"text":"the spring"},`
        + `"phrase":"spring","chain":[1,2],"reason":"short_form",`
        + `"source":{"name":"coil spring","claim":1,"start":16,"end":29}}`,
      `{"event":"implied","id":2,"claim":2,"at":{"start":103,"end":116,"text":"the first arm"},`
        + `"phrase":"first arm","chain":[1,2],"reason":"short_form",`
        + `"source":{"name":"first pivot arm","claim":1,"start":34,"end":51}}`,
    ]
    expect implying[3].contains(
      `"not_introduced","at":{"start":121,"end":137,"text":"the steel spring"}`
    )
    expect implying[4..] == [
      `{"event":"checked","id":2,"claim":2,"faults":1}`,
      `{"event":"done","id":2,"version":1,"claims":2,"faults":1}`,
    ]

    strict = lines.filter(line => line.contains(`"id":3,`))
    expect strict.size == 6 and strict.count(line => line.contains(`"kind":"not_introduced"`)) == 3
    expect send("a", `{"id":4,"call":"check","document":"d","implied":"yes"}`)[0]
      .contains(`"code":"bad_request"`)
  })
}

test "an ambiguous phrase's fault names its candidates" with scenarios {
  with_server(() => {
    _ = send("a", open_line(1, "1. A kit with a leaf spring and a coil spring, on the spring."))
    expect send("a", `{"id":2,"call":"check","document":"d","implied":true}`)[0]
      == `{"event":"fault","id":2,"claim":1,"kind":"ambiguous",`
        + `"at":{"start":50,"end":60,"text":"the spring"},`
        + `"message":"\"spring\" could mean \"leaf spring\" or \"coil spring\" in this claim",`
        + `"phrase":"spring","chain":[1],"parents":[],"candidates":[`
        + `{"name":"leaf spring","claim":1,"start":14,"end":27},`
        + `{"name":"coil spring","claim":1,"start":32,"end":45}]}`
  })
}

test "a check that skips withdrawn claims runs beside one that doesn't" with scenarios {
  with_server(() => {
    _ = send("a", open_line(1, restricted_clamps))
    lines = send(
      "a",
      `{"id":2,"call":"check","document":"d","skip_withdrawn":true}`
        + "\n"
        + `{"id":3,"call":"check","document":"d"}`,
    )

    skipping = lines.filter(line => line.contains(`"id":2,`))
    expect skipping[0] == `{"event":"checked","id":2,"claim":1,"faults":0}`
    expect skipping[1].contains(`"not_introduced","at":{"start":78,"end":88,"text":"the spring"}`)
    expect skipping[2..] == [
      `{"event":"checked","id":2,"claim":2,"faults":1}`,
      `{"event":"skipped","id":2,"claim":3}`,
      `{"event":"skipped","id":2,"claim":4}`,
      `{"event":"done","id":2,"version":1,"claims":2,"skipped":2,"faults":1}`,
    ]

    full = lines.filter(line => line.contains(`"id":3,`))
    expect full
        .filter(line => line.starts_with(`{"event":"fault"`))
        .map(line => copy json.parse(line).at("at").at("text").text())
      == ["the spring", "the lever", "the pin"]
    expect full.count(line => line.starts_with(`{"event":"checked"`)) == 4
    expect full[7..] == [`{"event":"done","id":3,"version":1,"claims":4,"faults":3}`]
    expect send("a", `{"id":4,"call":"check","document":"d","skip_withdrawn":"yes"}`)[0]
      .contains(`"code":"bad_request"`)
  })
}

test "a withdrawn claim that's canceled isn't skipped, and other calls keep the rest"
    with scenarios {
  with_server(() => {
    text = "1. (Withdrawn) A clamp.\n2. (Withdrawn) Canceled.\n3. (Withdrawn) A vise."
    expect send("a", open_line(1, text)) == [`{"event":"done","id":1,"version":1,"claims":2}`]
    expect send("a", `{"id":2,"call":"check","document":"d","skip_withdrawn":true}`) == [
      `{"event":"skipped","id":2,"claim":1}`,
      `{"event":"skipped","id":2,"claim":3}`,
      `{"event":"done","id":2,"version":1,"claims":0,"skipped":2,"faults":0}`,
    ]
    expect send("a", `{"id":3,"call":"renumber","document":"d"}`) == [
      `{"event":"renumbered","id":3,"claim":1,"new_number":1,"text":"1. (Withdrawn) A clamp."}`,
      `{"event":"renumbered","id":3,"claim":3,"new_number":2,"text":"2. (Withdrawn) A vise."}`,
      `{"event":"done","id":3,"version":1,"claims":2,"faults":0}`,
    ]
    expect send("a", `{"id":4,"call":"expand","document":"d","claim":3}`) == [
      `{"event":"chain","id":4,"chain":[3],"is_broken":false,"text":"A vise."}`,
      `{"event":"done","id":4,"version":1,"chains":1,"has_more":false}`,
    ]
  })
}
