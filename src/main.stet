// turtles TAG...
//
// HOME_PROJECT_URL and PARTNER_PROJECT_URL say where the two projects' servers are.
import cli
import io
import system
import time
import ./project { Project, configured_projects }
import ./report { Findings, report }
import ./search { Search }
import ./sighting { sightings_of }
import ./tag { Tag, parse_tag }
import ./turtles { link }

// Rebuilds the nesting history of each turtle that a patrol met, from two projects' records.
data Options {
  tags: WrittenTags,  // the tag numbers that were read tonight
}

type WrittenTags = List<Text> where it.size > 0

Options is cli.Cli { tags as "TAG" }

// Returns each number once, in the order that it was given.
fn checked_tags(options: Options) -> List<Tag> {
  var tags = Set<Tag>()
  for written in options.tags {
    tags.add(parse_tag(written) else fail cli.invalid("turtles", "{written} isn't a tag number"))
  }

  tags.keys()
}

fn investigate(take projects: List<Project>, night_tags: [Tag]) -> Findings {
  var search = Search(projects)
  search.follow(night_tags)
  turtles = link(sightings_of(search.records.values()))
  Findings { night_tags, turtles, unreadable: search.unreadable.keys() }
}

fn main() -> u8 {
  options = cli.read<Options>("turtles") catch e { return cli.report(e) }
  tags = checked_tags(options) catch e { return cli.report(e) }
  projects = configured_projects() catch e { return io.report(2, "turtles: {e}") }
  findings = investigate(projects, tags) catch e {
    return io.report(3, "turtles: {system.unquoted_line(e.message)}")
  }

  text = report(findings, today: time.date(Clock.now()))
  io.write_stdout(text) catch e { return io.report(4, "turtles: output was lost: {e}") }
  if findings.unreadable.is_empty() { 0 } else { 1 }
}
