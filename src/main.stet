// turtles TAG...
//
// HOME_PROJECT_URL and PARTNER_PROJECT_URL say where the two projects' servers are.
import cli
import io
import system
import ./project { configured_projects }
import ./search { Search }
import ./sighting { sightings_of }
import ./tag { Tag, parse_tag }

// Rebuilds the nesting history of each turtle that a patrol met, from two projects' records.
data Options {
  tags: WrittenTags,  // the tag numbers that were read tonight
}

type WrittenTags = List<Text> where it.size > 0

Options is cli.Cli { tags as "TAG" }

// Returns each number once, in the order that it was given.
fn night_tags(options: Options) -> List<Tag> {
  var tags = Set<Tag>()
  for written in options.tags {
    tags.add(parse_tag(written) else fail cli.invalid("turtles", "{written} isn't a tag number"))
  }

  tags.keys()
}

fn main() -> u8 {
  options = cli.read<Options>("turtles") catch e { return cli.report(e) }
  tags = night_tags(options) catch e { return cli.report(e) }
  projects = configured_projects() catch e { return io.report(2, "turtles: {e}") }
  var search = Search(projects)
  search.follow(tags) catch e {
    return io.report(3, "turtles: {system.unquoted_line(e.message)}")
  }

  for sighting in sightings_of(search.records.values()) { Console.print("{sighting.id}") }
  if search.unreadable.is_empty() { 0 } else { 1 }
}
