// The reasons why sightings can't be of the same animal. What wasn't recorded is never a reason.
import time
import ./record { Flipper, Observation, Reading }
import ./sighting { Sighting }
import ./tag { Tag }

pub const measuring_error_mm = 50
pub const growth_mm_per_year = 20
pub const min_days_between_nests = 7

pub type Problem =
  | different_species
  | shell_shrank
  | shell_grew_too_fast
  | tag_moved(Tag)
  | read_before_applied(Tag)
  | read_after_removed(Tag)
  | nests_too_close
  | nests_on_two_beaches
  | alive_after_death
  | tag_came_back(Tag, Flipper)  // the flipper had another tag in between

// `witnesses` are the positions of the sightings that show the problem, from the earliest on.
pub data Conflict { problem: Problem, witnesses: List<Size> }

pub spec fn species_agree(a: Observation, b: Observation) -> Bool {
  a.species is none or b.species is none or a.species == b.species
}

pub spec fn could_be_one_turtle(a: Observation, b: Observation) -> Bool {
  opaque
  could_come_before(a, b) and could_come_before(b, a)
}

// This says nothing if `b` is in fact the earlier one.
spec fn could_come_before(a: Observation, b: Observation) -> Bool {
  days = time.days_between(a.night, b.night)
  if days < 0 { return true }
  shell_fits = if a.shell is some(before) and b.shell is some(after) {
    before - 50 <= after and after * 365 <= (before + 50) * 365 + 20 * days
  } else {
    true
  }

  nests_fit = if a.activity is :nest and b.activity is :nest {
    days >= 7 or (days == 0 and a.is_on_same_beach(b))
  } else {
    true
  }

  species_agree(a, b)
    and shell_fits
    and nests_fit
    and (days == 0 or a.activity is not :dead or b.activity is :dead)
    and every x in a.tags {
      every y in b.tags {
        if x.number == y.number {
          (x.flipper is none or y.flipper is none or x.flipper == y.flipper)
            and (days == 0 or (x.event is not :removed and y.event is not :applied))
        }
      }
    }
}

// **A lost tag never comes back.** The history is a list of positions in `sightings`.
pub spec fn no_tag_comes_back(sightings: [Sighting], history: [Size]) -> Bool {
  opaque
  every at in history {
    at < sightings.size and every reading in sightings[at].observation.tags {
      if reading.flipper is some(flipper) {
        never_comes_back(sightings, history, reading.number, flipper)
      }
    }
  }
}

spec fn never_comes_back(
  sightings: [Sighting],
  history: [Size],
  number: Tag,
  flipper: Flipper,
) -> Bool {
  opaque
  every before in history {
    every between in history {
      every after in history {
        sightings.get(before) is some(a)
          and sightings.get(between) is some(b)
          and sightings.get(after) is some(c)
          and not (comes_back(a.observation, b.observation, c.observation, number)
            and has_tag_on(sightings, history, b.observation, flipper))
      }
    }
  }
}

// The number is read, then it's missing, and then it's read again.
spec fn comes_back(
  before: Observation,
  between: Observation,
  after: Observation,
  number: Tag,
) -> Bool {
  before.night < between.night < after.night
    and carries(before, number)
    and not carries(between, number)
    and carries(after, number)
}

// A tag never changes flippers, so any sighting in the history can say where it is.
spec fn has_tag_on(
  sightings: [Sighting],
  history: [Size],
  observation: Observation,
  flipper: Flipper,
) -> Bool {
  any reading in observation.tags { is_placed(sightings, history, reading.number, flipper) }
}

spec fn is_placed(sightings: [Sighting], history: [Size], number: Tag, flipper: Flipper) -> Bool {
  any at in history {
    sightings.get(at) is some(sighting) and any reading in sighting.observation.tags {
      reading.number == number and reading.flipper == flipper
    }
  }
}

spec fn carries(observation: Observation, number: Tag) -> Bool {
  any reading in observation.tags { reading.number == number }
}

// The only grounds for keeping two histories apart.
pub spec fn histories_clash(sightings: [Sighting], first: [Size], second: [Size]) -> Bool {
  opaque
  not no_tag_comes_back(sightings, first + second) or any i in first {
    any j in second {
      sightings.get(i) is some(a)
        and sightings.get(j) is some(b)
        and not could_be_one_turtle(a.observation, b.observation)
    }
  }
}

// Returns why these two can't be the same animal, or none if they can. Either may be the earlier.
pub fn problem_between(a: Observation, b: Observation) -> Problem? {
  claim (result is none) == could_be_one_turtle(a, b)
  claim if result is none { species_agree(a, b) }

  problem_in_order(a, b) else problem_in_order(b, a)
}

fn problem_in_order(earlier: Observation, later: Observation) -> Problem? {
  claim (result is none) == could_come_before(earlier, later)

  days = time.days_between(earlier.night, later.night)
  if days < 0 { return none }
  if earlier.species is some(first) and later.species is some(second) and first != second {
    return :different_species
  }

  for before in earlier.tags {
    for after in later.tags {
      if tag_problem(before, after, days) is some(problem) { return problem }
    }
  }

  shell_problem(earlier, later, days) else date_problem(earlier, later, days)
}

fn tag_problem(before: Reading, after: Reading, days: Int) -> Problem? {
  if before.number != after.number { return none }
  if before.flipper is some(first) and after.flipper is some(second) and first != second {
    return :tag_moved(before.number)
  }

  if days > 0 and after.event is :applied { return :read_before_applied(before.number) }
  if days > 0 and before.event is :removed { return :read_after_removed(before.number) }
  none
}

fn shell_problem(earlier: Observation, later: Observation, days: Int) -> Problem? {
  growth = (try later.shell) - (try earlier.shell)
  if growth < -measuring_error_mm { return :shell_shrank }
  if growth > measuring_error_mm + growth_mm_per_year * days / 365 { return :shell_grew_too_fast }
  none
}

fn date_problem(earlier: Observation, later: Observation, days: Int) -> Problem? {
  if days > 0 and earlier.activity is :dead and later.activity is not :dead {
    return :alive_after_death
  }

  if earlier.activity is not :nest or later.activity is not :nest { return none }

  // On one beach and one night, it's one nest that was written down twice.
  if days == 0 {
    return if earlier.is_on_same_beach(later) { none } else { :nests_on_two_beaches }
  }

  if days < min_days_between_nests { :nests_too_close } else { none }
}

// Returns why two histories can't be of the same animal, or none if they can. Each is a list of
// positions in `sightings`.
pub fn conflict_between(sightings: [Sighting], first: [Size], second: [Size]) -> Conflict? {
  proved require every at in first + second { at < sightings.size }
  claim if result is none {
    every i in first {
      every j in second {
        could_be_one_turtle(sightings[i].observation, sightings[j].observation)
      }
    }
  }

  claim if result is none { no_tag_comes_back(sightings, first + second) }
  claim if result is not none { histories_clash(sightings, first, second) }

  for i in first {
    for j in second {
      problem = problem_between(sightings[i].observation, sightings[j].observation) else continue
      return Conflict { problem, witnesses: in_date_order(sightings, [i, j]) }
    }
  }

  history = in_date_order(sightings, first + second)
  proof part_of_history(sightings, history, first + second)
  returned_tag(sightings, history)
}

// More sightings never cure a tag that came back.
proof fn part_of_history(sightings: [Sighting], part: [Size], whole: [Size]) {
  require every at in part { whole.has(at) }
  claim if no_tag_comes_back(sightings, whole) { no_tag_comes_back(sightings, part) }
}

// More sightings never cure a clash, and it doesn't matter which history is named first.
pub proof fn clash_remains(
  sightings: [Sighting],
  first: [Size],
  second: [Size],
  more_first: [Size],
  more_second: [Size],
) {
  require every at in first { more_first.has(at) }
  require every at in second { more_second.has(at) }
  require histories_clash(sightings, first, second)
  claim histories_clash(sightings, more_first, more_second)
  claim histories_clash(sightings, more_second, more_first)

  part_of_history(sightings, first + second, more_first + more_second)
}

fn in_date_order(sightings: [Sighting], positions: [Size]) -> List<Size> {
  positions.sorted_by(at => (sightings[at].observation.night, at))
}

// The first and last sightings of a tag.
data Span { first: Size, last: Size }

fn spans_by_number(sightings: [Sighting], history: [Size]) -> Map<Tag, Span> {
  claim every number, span in result {
    history.has(span.first)
      and history.has(span.last)
      and carries(sightings[span.first].observation, number)
      and carries(sightings[span.last].observation, number)
  }

  claim every at in history {
    at < sightings.size and every reading in sightings[at].observation.tags {
      spans_night(result, sightings, reading.number, at)
    }
  }

  var spans = Map<Tag, Span>()
  for done, at in history {
    // The prover can find this bound by itself, but only after a long search.
    invariant every _, span in spans { span.first < sightings.size and span.last < sightings.size }
    invariant every earlier in history[..done] {
      every reading in sightings[earlier].observation.tags {
        spans_night(spans, sightings, reading.number, earlier)
      }
    }

    night = sightings[at].observation.night
    for count, reading in sightings[at].observation.tags {
      invariant every _, span in spans {
        span.first < sightings.size and span.last < sightings.size
      }

      invariant every earlier in history[..done] {
        every other in sightings[earlier].observation.tags {
          spans_night(spans, sightings, other.number, earlier)
        }
      }

      invariant every other in sightings[at].observation.tags[..count] {
        spans_night(spans, sightings, other.number, at)
      }

      edit span = spans.get_or_insert(reading.number, Span { first: at, last: at })
      if night < sightings[span.first].observation.night { span.first = at }
      if night >= sightings[span.last].observation.night { span.last = at }
    }
  }

  spans
}

spec fn spans_night(spans: Map<Tag, Span>, sightings: [Sighting], number: Tag, at: Size) -> Bool {
  spans.get(number) is some(span)
    and sightings[span.first].observation.night
      <= sightings[at].observation.night
      <= sightings[span.last].observation.night
}

// The first sighting that has each number on each flipper. A tag never changes flippers, so that
// one speaks for those that didn't record it.
type Placements = Map<(Tag, Flipper), Size>

spec fn are_placements_of(placed_by: Placements, sightings: [Sighting], history: [Size]) -> Bool {
  every number: Tag {
    every flipper: Flipper {
      placed_by.has((number, flipper)) == is_placed(sightings, history, number, flipper)
    }
  }
}

spec fn are_all_listed(placed_by: Placements, readings: [Reading]) -> Bool {
  every reading in readings {
    if reading.flipper is some(flipper) { placed_by.has((reading.number, flipper)) }
  }
}

fn placements(sightings: [Sighting], history: [Size]) -> Placements {
  claim are_placements_of(result, sightings, history)
  claim every place, at in result {
    history.has(at) and any reading in sightings[at].observation.tags {
      reading.number == place.0 and reading.flipper == place.1
    }
  }

  claim every at in history { are_all_listed(result, sightings[at].observation.tags) }

  var placed_by = Placements()
  for done, at in history {
    invariant every place, _ in placed_by { is_placed(sightings, history, place.0, place.1) }

    for count, reading in sightings[at].observation.tags {
      invariant every earlier in history[..done] {
        are_all_listed(placed_by, sightings[earlier].observation.tags)
      }

      invariant are_all_listed(placed_by, sightings[at].observation.tags[..count])

      flipper = reading.flipper else continue
      _ = placed_by.get_or_insert((reading.number, flipper), at)
    }
  }

  placed_by
}

// Returns a sighting, within the span of this number, on which another tag has taken its flipper.
fn interruption(
  sightings: [Sighting],
  history: [Size],
  number: Tag,
  flipper: Flipper,
  span: Span,
  placed_by: Placements,
) -> Size? {
  proved require every at in history { at < sightings.size }
  proved require is_span_of(span, sightings, history, number)
  proved require are_placements_of(placed_by, sightings, history)
  claim (result is none) == never_comes_back(sightings, history, number, flipper)

  since = sightings[span.first].observation.night
  until = sightings[span.last].observation.night
  found = history.first_where(at => {
    observation = sightings[at].observation
    since < observation.night < until
      and not observation.has_number(number)
      and observation.tags.any(reading => placed_by.has((reading.number, flipper)))
  })

  prove if found is some(at) {
    history.has(at)
      and comes_back(
        sightings[span.first].observation,
        sightings[at].observation,
        sightings[span.last].observation,
        number,
      )
  }

  found
}

spec fn is_span_of(span: Span, sightings: [Sighting], history: [Size], number: Tag) -> Bool {
  span.first < sightings.size
    and span.last < sightings.size
    and history.has(span.first)
    and history.has(span.last)
    and carries(sightings[span.first].observation, number)
    and carries(sightings[span.last].observation, number)
    and every at in history {
      if at < sightings.size and carries(sightings[at].observation, number) {
        sightings[span.first].observation.night
          <= sightings[at].observation.night
          <= sightings[span.last].observation.night
      }
    }
}

// This is what tells two turtles of one species and size apart when a misread number has linked
// them: their tags take turns on the same flipper.
fn returned_tag(sightings: [Sighting], history: [Size]) -> Conflict? {
  proved require every at in history { at < sightings.size }
  claim (result is none) == no_tag_comes_back(sightings, history)

  spans = spans_by_number(sightings, history)
  placed_by = placements(sightings, history)
  for (number, flipper), placed in placed_by {
    invariant every place, _ in placed_by {
      if not _rest.has(place) { never_comes_back(sightings, history, place.0, place.1) }
    }

    span = spans[number]
    between = interruption(sightings, history, number, flipper, span, placed_by) else continue
    var witnesses: List<Size> = [span.first, between, span.last]
    witnesses.push_unique(placed)
    others = sightings[between].observation.tags
    if not others.any(other => other.flipper == flipper) {
      witnesses.push_unique(others.filter_map(other => placed_by.get((other.number, flipper)))[0])
    }

    return Conflict {
      problem: :tag_came_back(number, flipper),
      witnesses: in_date_order(sightings, witnesses),
    }
  }

  none
}
