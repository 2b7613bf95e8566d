// The reasons why sightings can't be of the same animal. What wasn't recorded is never a reason.
import time
import ./record { Flipper, Observation, Reading }
import ./sighting { Sighting }
import ./tag { Tag }

pub const measuring_error_mm = 50
pub const growth_mm_per_year = 20
pub const min_days_between_nests = 7

pub type Problem =
  | different_species
  | shell_shrank
  | shell_grew_too_fast
  | tag_moved(Tag)
  | read_before_applied(Tag)
  | read_after_removed(Tag)
  | nests_too_close
  | nests_on_two_beaches
  | alive_after_death
  | tag_came_back(Tag, Flipper)  // the flipper had another tag in between

// `witnesses` are the positions of the sightings that show the problem, from the earliest on.
pub data Conflict { problem: Problem, witnesses: List<Size> }

pub spec fn species_agree(a: Observation, b: Observation) -> Bool {
  a.species is none or b.species is none or a.species == b.species
}

pub spec fn could_be_one_turtle(a: Observation, b: Observation) -> Bool {
  could_come_before(a, b) and could_come_before(b, a)
}

// This says nothing if `b` is in fact the earlier one.
spec fn could_come_before(a: Observation, b: Observation) -> Bool {
  days = time.days_between(a.night, b.night)
  if days < 0 { return true }
  shell_fits = if a.shell is some(before) and b.shell is some(after) {
    before - 50 <= after and after * 365 <= (before + 50) * 365 + 20 * days
  } else {
    true
  }

  nests_fit = if a.activity is :nest and b.activity is :nest {
    days >= 7 or (days == 0 and a.is_on_same_beach(b))
  } else {
    true
  }

  species_agree(a, b)
    and shell_fits
    and nests_fit
    and (days == 0 or a.activity is not :dead or b.activity is :dead)
    and every x in a.tags {
      every y in b.tags {
        if x.number == y.number {
          (x.flipper is none or y.flipper is none or x.flipper == y.flipper)
            and (days == 0 or (x.event is not :removed and y.event is not :applied))
        }
      }
    }
}

// Returns why these two can't be the same animal, or none if they can. Either may be the earlier.
pub fn problem_between(a: Observation, b: Observation) -> Problem? {
  claim (result is none) == could_be_one_turtle(a, b)
  claim if result is none { species_agree(a, b) }

  problem_in_order(a, b) else problem_in_order(b, a)
}

fn problem_in_order(earlier: Observation, later: Observation) -> Problem? {
  claim (result is none) == could_come_before(earlier, later)

  days = time.days_between(earlier.night, later.night)
  if days < 0 { return none }
  if earlier.species is some(first) and later.species is some(second) and first != second {
    return :different_species
  }

  for before in earlier.tags {
    for after in later.tags {
      if tag_problem(before, after, days) is some(problem) { return problem }
    }
  }

  shell_problem(earlier, later, days) else date_problem(earlier, later, days)
}

fn tag_problem(before: Reading, after: Reading, days: Int) -> Problem? {
  if before.number != after.number { return none }
  if before.flipper is some(first) and after.flipper is some(second) and first != second {
    return :tag_moved(before.number)
  }

  if days > 0 and after.event is :applied { return :read_before_applied(before.number) }
  if days > 0 and before.event is :removed { return :read_after_removed(before.number) }
  none
}

fn shell_problem(earlier: Observation, later: Observation, days: Int) -> Problem? {
  growth = (try later.shell) - (try earlier.shell)
  if growth < -measuring_error_mm { return :shell_shrank }
  if growth > measuring_error_mm + growth_mm_per_year * days / 365 { return :shell_grew_too_fast }
  none
}

fn date_problem(earlier: Observation, later: Observation, days: Int) -> Problem? {
  if days > 0 and earlier.activity is :dead and later.activity is not :dead {
    return :alive_after_death
  }

  if earlier.activity is not :nest or later.activity is not :nest { return none }

  // On one beach and one night, it's one nest that was written down twice.
  if days == 0 {
    return if earlier.is_on_same_beach(later) { none } else { :nests_on_two_beaches }
  }

  if days < min_days_between_nests { :nests_too_close } else { none }
}

// Returns why two histories can't be of the same animal, or none if they can. Each is a list of
// positions in `sightings`.
pub fn conflict_between(sightings: [Sighting], first: [Size], second: [Size]) -> Conflict? {
  claim if result is none {
    every i in first {
      every j in second {
        could_be_one_turtle(sightings[i].observation, sightings[j].observation)
      }
    }
  }

  for i in first {
    for j in second {
      problem = problem_between(sightings[i].observation, sightings[j].observation) else continue
      return Conflict { problem, witnesses: in_date_order(sightings, [i, j]) }
    }
  }

  returned_tag(sightings, first + second)
}

fn in_date_order(sightings: [Sighting], positions: [Size]) -> List<Size> {
  positions.sorted_by(at => (sightings[at].observation.night, at))
}

// The first and last sightings of a tag.
data Span { first: Size, last: Size }

// A lost tag never comes back. This is what tells two turtles of one species and size apart when a
// misread number has linked them: their tags take turns on the same flipper.
fn returned_tag(sightings: [Sighting], history: [Size]) -> Conflict? {
  // A tag never changes flippers, so one sighting that records its flipper speaks for them all.
  var spans = Map<Tag, Span>(), placed_by = Map<(Tag, Flipper), Size>()
  for at in in_date_order(sightings, history) {
    for reading in sightings[at].observation.tags {
      spans.get_or_insert(reading.number, Span { first: at, last: at }).last = at
      if reading.flipper is some(flipper) {
        _ = placed_by.get_or_insert((reading.number, flipper), at)
      }
    }
  }

  for (number, flipper), placed in placed_by {
    span = spans[number]
    since = sightings[span.first].observation.night
    until = sightings[span.last].observation.night
    between = history.first_where(at => {
      observation = sightings[at].observation
      since < observation.night < until
        and not observation.has_number(number)
        and observation.tags.any(reading => reading.flipper == flipper)
    }) else continue

    var witnesses: List<Size> = [span.first, between, span.last]
    witnesses.push_unique(placed)
    return Conflict {
      problem: :tag_came_back(number, flipper),
      witnesses: in_date_order(sightings, witnesses),
    }
  }

  none
}
