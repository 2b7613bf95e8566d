// turtles [--approve APPROVAL]... [--approvals FILE] [--seasons MONTH] TAG...
//
// HOME_PROJECT_URL and PARTNER_PROJECT_URL say where the two projects' servers are.
import cli
import io
import system
import time
import ./approval { Approval, BadApproval, Mistake, parse_approval, parse_approvals }
import ./correction { all_corrected }
import ./history { history_of, turtles_reached }
import ./marks { copy_verdicts, remarked }
import ./nearby { nearby }
import ./project { Project, configured_projects }
import ./record { RecordId }
import ./report { Findings, report }
import ./search { Search }
import ./sighting { is_in_date_order, no_record_twice, sightings_of, sort_by_night }
import ./tag { Tag, is_placeholder, lookalikes, parse_tag }
import ./turtles { Turtles, link }
import ./verdict { followed_approvals }

// Rebuilds the nesting history of each turtle that a patrol met, from two projects' records.
//
// An approval has one of these forms, and a correction ends in WRITTEN=MEANT:
//
//     north/1:B284=B234                    a misread number
//     north/1:night:2019-07-02=2019-07-01  the date on which the patrol began
//     north/1:activity:nest=crawl          nest, crawl or dead
//     north/1:shell:140.5=104.5            in cm, and MEANT may be none
//     north/1:flipper:A100:FL=FR           FL, FR, RL or RR, and MEANT may be none
//     north/1:event:A100:applied=seen      seen, applied or removed
//     south/7:copy-of:north/1              the first record is a copy of the second
//     north/4:not-a-copy                   whatever its mark, and whatever it matches
data Options {
  tags: WrittenTags,           // the tag numbers that were read tonight
  approve: List<cli.AnyText>,  // correct a record, or settle whether it's a copy
  approvals: cli.File?,        // a file with one such approval on each line
  seasons: time.Month?,        // count the nests by seasons that begin in MONTH
}

type WrittenTags = List<Text> where it.size > 0

Options is cli.Cli {
  tags as "TAG",
  approve as "--approve APPROVAL",
  approvals as "--approvals FILE",
  seasons as "--seasons MONTH"
}

// Returns each number once, in the order that it was given.
fn checked_tags(options: Options) -> List<Tag> {
  var tags = Set<Tag>()
  for written in options.tags {
    if is_placeholder(written) {
      fail cli.invalid("turtles", "{written} is a placeholder, not a tag number")
    }

    tags.add(parse_tag(written) else fail cli.invalid("turtles", "{written} isn't a tag number"))
  }

  tags.keys()
}

// Those on the command line come last, so they override the file's.
fn all_approvals(options: Options) -> List<Approval> {
  given = options.approve.map(one => parse_approval(one.text()) catch mistake {
    fail refusal("--approve", one.text(), mistake)
  })

  file = options.approvals else return given
  saved = parse_approvals(io.read_text(file.path())) catch e {
    fail match e {
      io.Error(reason) => cli.invalid("turtles", "{reason}")
      BadApproval { line_number, text, mistake } =>
        refusal("line {line_number} of --approvals", text, mistake)
    }
  }

  saved + given
}

fn refusal(place: LogLine, text: Str, mistake: Mistake) -> cli.Error {
  cli.invalid(
    "turtles",
    if mistake is :placeholder {
      "{place} {mistake.advice}"
    } else {
      "{place} has \"{system.unquoted_line(text)}\", but {mistake.advice}"
    },
  )
}

// Copies are settled first, so a number or a correction never makes or parts one.
fn rebuild(search: Search, marks: [Approval], approvals: [Approval]) -> Turtles {
  claim no_record_twice(result.sightings) and is_in_date_order(result.sightings)
  claim every id, _ in search.records {
    any sighting in result.sightings { sighting.has_record(id) }
  }

  as_written = sightings_of(remarked(search.records.values(), marks))
  var sightings = all_corrected(as_written, approvals)
  prove every at, sighting in sightings {
    every id: RecordId { sighting.has_record(id) == as_written[at].has_record(id) }
  }

  // A corrected night may have moved a sighting.
  sort_by_night(edit sightings)
  link(sightings)
}

fn investigate(take projects: List<Project>, night_tags: [Tag], approvals: [Approval]) -> Findings {
  claim if succeeds {
    no_record_twice(result.turtles.sightings) and is_in_date_order(result.turtles.sightings)
  }

  // **A lookalike changes no history.** The turtles that are printed were built before any
  // lookalike was worked out.
  claim before rebuild(_, _, _) { lookalikes never called }
  claim if succeeds {
    last rebuild returned built and identical(built, result.turtles)
  }

  var search = Search(projects)

  // The servers still have the misread numbers, so a search has to start from both ends of each.
  search.follow(night_tags + approvals.flat_map(approval => approval.numbers()))
  search.follow_records(approvals.flat_map(approval => approval.records()))
  on_copies = copy_verdicts(search.records.values(), approvals)
  marks = followed_approvals(on_copies)
  turtles = rebuild(search, marks, approvals)

  numbers =
    turtles_reached(turtles, night_tags).flat_map(turtle => history_of(turtles, turtle).numbers())
  search.follow((night_tags + numbers).flat_map(number => lookalikes(number)))
  near = nearby(turtles, search, marks, approvals)

  Findings {
    night_tags,
    approvals,
    verdicts: turtles.sightings.flat_map(sighting => sighting.verdicts) + near.verdicts + on_copies,
    nearby: near,
    records: search.records,
    turtles,
    unreadable: search.unreadable.keys(),
  }
}

fn main() -> u8 {
  options = cli.read<Options>("turtles", reject_repeats: true) catch e { return cli.report(e) }
  tags = checked_tags(options) catch e { return cli.report(e) }
  approvals = all_approvals(options) catch e { return cli.report(e) }
  projects = configured_projects() catch e { return io.report(2, "turtles: {e}") }
  findings = investigate(projects, tags, approvals) catch e {
    return io.report(3, "turtles: {system.unquoted_line(e.message)}")
  }

  text = report(findings, today: time.date(Clock.now()), seasons_begin: options.seasons)
  io.write_stdout(text) catch e { return io.report(4, "turtles: output was lost: {e}") }
  if findings.unreadable.is_empty() { 0 } else { 1 }
}
