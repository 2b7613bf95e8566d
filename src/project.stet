// A beach project's server. It's only ever read.
import error
import json
import settings
import web
import ./record { Name }
import ./reply { Reply }
import ./tag { Tag }

// `setting` is the variable that gave its address, which is how messages refer to it.
pub type Project { pub readonly setting: Text, api: web.Client }

pub type Question = by_tag(List<Tag>) | by_id(List<Name>)

pub fn configured_projects() -> List<Project> {
  home = settings.url("HOME_PROJECT_URL") else fail error.bad_request("HOME_PROJECT_URL isn't set")
  partner =
    settings.url("PARTNER_PROJECT_URL") else fail error.bad_request("PARTNER_PROJECT_URL isn't set")
  [at("HOME_PROJECT_URL", home), at("PARTNER_PROJECT_URL", partner)]
}

fn at(setting: Str, url: Url) -> Project {
  Project { setting, api: web.Client { site: web.site(url) } }
}

// A field station's connection is slow and often drops, so a search is patient.
const retry = web.Retry {
  max_attempts: 4,
  first_delay: 500ms,
  statuses: [429, 500, 502, 503, 504],
  retry_truncated: true,
}

// A 404 is a failure like any other. Taking it for "no records" would hide a wrong address.
pub fn Project.ask(self, question: Question) -> Reply {
  match question {
    :by_tag(tags) => @get("/sightings?tags={tags.join(",")}")
    :by_id(ids) => @get("/sightings?ids={ids.join(",")}")
  }
}

// The client's own retries never look at a body, so they'd miss a cut that only the JSON shows.
fn Project.get(self, path: Url) -> Reply {
  call = web.Request {
    headers: [("accept", "application/json")],
    timeout: 30s,
    decompress: true,
    allow_close_delimited: true,
    truncate_body: true,  // This keeps the Retry-After of an error whose body broke off.
  }

  sent = web.with_retries(call, retry, () => checked_for_cut(@api.send(path, call)))
  sent.require_success(call).parse_json<Reply>()
}

// Decides whether a response is whole. One that was cut short becomes a result that's tried again.
fn checked_for_cut(take sent: web.SendResult) -> web.SendResult {
  :response(response) = sent else return sent
  status = response.status
  if not response.ok() {
    if response.truncated and not retry.statuses.has(status) { return :lost(:unusable_body) }
  } else if response.truncated {
    return :too_large(status, :body)  // A 2xx is only marked so if it's over `max_body`.
  } else if has_body_without_length(response) and ends_too_soon(response.body) {
    return :truncated(status, :ended_early)
  }

  // It wasn't cut short, so these doubts are settled. If they stayed, `parse_json` would blame the
  // connection for a whole reply that isn't JSON, such as a page of HTML.
  :response(web.Response { ..response, maybe_truncated: false, may_have_dropped: false })
}

// Chunks that end properly don't show that a body is whole. A proxy may end them when the server
// behind it breaks off.
fn has_body_without_length(response: web.Response) -> Bool {
  response.maybe_truncated or response.header("transfer-encoding") is not none
}

// Whether this is the start of some JSON, and not all of it. Without a Content-Length, that's the
// only sign that the connection dropped.
fn ends_too_soon(body: [u8]) -> Bool {
  text = (body.strip_prefix("\u{feff}") else body).trim_partial_char()
  offset = json.find_error(text, from_request: false)?.offset else return false

  // The error is at the very end, or at the start of a last word or number that's unfinished.
  rest = text[offset..]
  ["true", "false", "null"].any(word => word.bytes.starts_with(rest))
    or (rest.all(c => c.is_digit() or "+-.eE".has(c)) and not rest[rest.size - 1].is_digit())
}
