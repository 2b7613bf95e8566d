// A beach project's server. It's only ever read.
import error
import settings
import web
import ./record { Name }
import ./reply { Reply }
import ./tag { Tag }

// `setting` is the variable that gave its address, which is how messages refer to it.
pub type Project { pub readonly setting: Text, api: web.Client }

pub type Question = by_tag(List<Tag>) | by_id(List<Name>)

pub fn configured_projects() -> List<Project> {
  home = settings.url("HOME_PROJECT_URL") else fail error.bad_request("HOME_PROJECT_URL isn't set")
  partner =
    settings.url("PARTNER_PROJECT_URL") else fail error.bad_request("PARTNER_PROJECT_URL isn't set")
  [at("HOME_PROJECT_URL", home), at("PARTNER_PROJECT_URL", partner)]
}

// A field station's connection is slow and often drops, so a search is patient.
fn at(setting: Str, url: Url) -> Project {
  retry = web.Retry { max_attempts: 4, first_delay: 500ms, statuses: [429, 500, 502, 503, 504] }
  Project { setting, api: web.Client { site: web.site(url), timeout: 30s, retry } }
}

// A 404 is a failure like any other. Taking it for "no records" would hide a wrong address.
pub fn Project.ask(self, question: Question) -> Reply {
  match question {
    :by_tag(tags) => @api.get_json<Reply>("/sightings?tags={tags.join(",")}")
    :by_id(ids) => @api.get_json<Reply>("/sightings?ids={ids.join(",")}")
  }
}
