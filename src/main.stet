// turtles TAG...
import cli
import ./tag { Tag, parse_tag }

// Rebuilds the nesting history of each turtle that a patrol met, from two projects' records.
data Options {
  tags: WrittenTags,  // the tag numbers that were read tonight
}

type WrittenTags = List<Text> where it.size > 0

Options is cli.Cli { tags as "TAG" }

// Returns each number once, in the order that it was given.
fn night_tags(options: Options) -> List<Tag> {
  var tags = Set<Tag>()
  for written in options.tags {
    tags.add(parse_tag(written) else fail cli.invalid("turtles", "{written} isn't a tag number"))
  }

  tags.keys()
}

fn main() -> u8 {
  options = cli.read<Options>("turtles") catch e { return cli.report(e) }
  tags = night_tags(options) catch e { return cli.report(e) }
  for tag in tags { Console.print(tag) }
  0
}
