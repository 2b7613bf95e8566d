import json
import web { Http }

// A reply with no Content-Length ends when the connection closes, whether or not it's whole.
fn until_closed(body: [u8], status: u16 = 200) -> web.SendResult {
  :response(web.Response { status, body: copy body, maybe_truncated: true })
}

// Chunks may end properly too, as when a proxy has lost the server behind it.
fn in_chunks(body: [u8], status: u16 = 200) -> web.SendResult {
  headers = web.Headers.of([("transfer-encoding", "chunked")])
  :response(web.Response { status, headers, body: copy body })
}

// With `truncate_body`, this is what the client makes of an error whose body broke off.
fn broken_error(status: u16) -> web.SendResult {
  headers = web.Headers.of([("content-length", "90")])
  :response(web.Response { status, headers, truncated: true, truncation_accepted: true })
}

// Returns the reply, if there was one, and the number of tries.
fn asked_with(take replies: List<web.SendResult>) -> (Reply?, Size) {
  var http = web.FakeHttp { replies }
  var reply: Reply? = none
  with Http = edit http {
    reply = some(at("URL", "http://north.example").ask(:by_tag(["A1"]))) catch _ { none }
  }

  (reply, http.sent.size)
}

// It has each kind of thing that a reply could stop in the middle of.
const whole = `{"project": "north", "sightings": [{"id": "1", "beach": "Caño \"}]}\" \u00e9 🐢",`
  + ` "species": null, "shell_cm": 1.04E+2, "depth": -0.5e-1, "notes": [true, false, {}]}]}`

test "a reply is tried again wherever it stops, and however it's sent without a length" {
  body = each("", "\u{feff}") + whole
  part = body.bytes[..each(0..body.size)]
  (reply, tries) = asked_with([each(until_closed(part), in_chunks(part)), until_closed(body)])
  expect reply == json.decode<Reply>(whole) and tries == 2
}

test "a whole reply takes one try" {
  body = whole + each("", "\r\n")
  expect asked_with([each(until_closed(body), in_chunks(body))]) == (json.decode<Reply>(whole), 1)
}

test "a whole reply takes one try, even if it's no use" {
  (body, status) = each(
    ("<html>", 200),
    ("not found", 200),
    (`{"project": "north"}`, 200),
    (`{"project": north`, 200),
    (whole.replace("null", "NaN"), 200),
    (whole + "1", 200),
    ("", 404),
  )
  useless = each(
    until_closed(body, u16(status)),
    in_chunks(body, u16(status)),
    web.reply(200, `{"project": `),
    web.reply(204),
  )
  expect asked_with([useless]) == (none, 1)
}

test "a whole reply that isn't JSON isn't blamed on the connection that closed after it" {
  page = web.Response {
    status: 200,
    body: copy "<html>".bytes,
    maybe_truncated: true,
    may_have_dropped: true,
  }

  with Http = web.FakeHttp { replies: [:response(page)] } {
    _ = at("URL", "http://north.example").ask(:by_tag(["A1"])) catch e {
      expect e.operator_message().contains("isn't the expected JSON")
      return
    }
  }

  expect false
}

test "a reply that's too large is said to be, and isn't taken for one that was cut short" {
  with Http = web.FakeHttp { replies: [web.reply(200, whole + " ".repeat(16 << 20))] } {
    _ = at("URL", "http://north.example").ask(:by_tag(["A1"])) catch e {
      expect e.operator_message().contains("too large") and Http.sent.size == 1
      return
    }
  }

  expect false
}

test "every way of failing shares the same four tries" {
  failures: [web.SendResult] = [
    until_closed(whole[..40]),
    in_chunks(whole[..40]),
    :truncated(200, :ended_early),
    :truncated(200, :stalled),
    broken_error(404),
    broken_error(503),
    :lost(:bad_headers),
    :timed_out,
    web.reply(503),
  ]
  (first, second) = (each(0..failures.size), each(0..failures.size))
  count = each(0..=5)
  replies = List.filled_by(count, at => copy failures[if at % 2 == 0 { first } else { second }])
  (reply, tries) = asked_with(replies + [until_closed(whole)])
  if count < 4 {
    expect reply == json.decode<Reply>(whole) and tries == count + 1
  } else {
    expect reply is none and tries == 4
  }
}
