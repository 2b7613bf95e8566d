// Decides which sightings are of the same turtle. Nothing else can join two histories.
import ./conflict {
  Conflict, conflict_between, could_be_one_turtle, no_tag_comes_back, species_agree,
}
import ./partition { Partition }
import ./sighting { Sighting }
import ./tag { Tag }

// Each group is a turtle, and its members are positions in `sightings`.
pub type Turtles { pub readonly sightings: List<Sighting>, pub readonly groups: Partition }
  claim @groups.group_of.size == @sightings.size
  // **No impossible link,** whether it's direct or goes through other sightings.
  claim every i, a in @sightings {
    every j, b in @sightings {
      if i != j and @groups.group_of[i] == @groups.group_of[j] {
        could_be_one_turtle(a.observation, b.observation)
      }
    }
  }
  claim every history in @groups.members { no_tag_comes_back(@sightings, history) }
  // **Only exact numbers link.** However the sightings are put on two sides, if no number is on
  // both sides then no turtle is.
  claim every side: Set<Int> {
    if no_number_crosses(side, @sightings) { no_turtle_crosses(side, @groups) }
  }

spec fn no_number_crosses(side: Set<Int>, sightings: [Sighting]) -> Bool {
  every i, a in sightings {
    every j, b in sightings {
      if share_a_number(a, b) { side.has(i) == side.has(j) }
    }
  }
}

spec fn no_turtle_crosses(side: Set<Int>, groups: Partition) -> Bool {
  every i, a in groups.group_of {
    every j, b in groups.group_of {
      if a == b { side.has(i) == side.has(j) }
    }
  }
}

spec fn share_a_number(a: Sighting, b: Sighting) -> Bool {
  any x in a.observation.tags {
    any y in b.observation.tags { x.number == y.number }
  }
}

// **Species are never mixed,** not even through a sighting whose species wasn't recorded.
pub proof fn no_turtle_has_two_species(turtles: Turtles, i: Size, j: Size) {
  require i < turtles.sightings.size, j < turtles.sightings.size
  require turtles.groups.group_of[i] == turtles.groups.group_of[j]
  claim species_agree(turtles.sightings[i].observation, turtles.sightings[j].observation)
}

// Joins the sightings that share a number, except where that would make an impossible history.
// Where a sighting could go to either of two turtles, the one with the older number gets it.
pub fn link(take sightings: List<Sighting>) -> Turtles {
  claim result.sightings == old sightings

  everything = List<Size>.filled_by(sightings.size, at => at)
  by_number = holders_by_number(sightings, everything)
  var turtles = Turtles { groups: Partition(sightings.size), sightings }

  // Two numbers are seldom both misread, so those links go first, and a weaker one can't block
  // them.
  for number, holders in by_number {
    for other, holders_of_both in holders_by_number(turtles.sightings, holders) {
      if number < other { turtles.join_all(holders_of_both, other) }
    }
  }

  for number, holders in by_number { turtles.join_all(holders, number) }
  turtles
}

spec fn all_hold(sightings: [Sighting], holders: [Size], number: Str) -> Bool {
  every at in holders {
    at < sightings.size and any x in sightings[at].observation.tags { x.number == number }
  }
}

// Returns the sightings that have each number, out of those at these positions.
fn holders_by_number(sightings: [Sighting], among: [Size]) -> Map<Tag, List<Size>> {
  claim every number, holders in result { all_hold(sightings, holders, number) }

  var by_number = Map<Tag, List<Size>>()
  for at in among {
    for reading in sightings[at].observation.tags {
      by_number.get_or_insert(reading.number, []).push(at)
    }
  }

  by_number
}

fn Turtles.join_all(edit self, holders: [Size], number: Tag) {
  proved require all_hold(@sightings, holders, number)
  claim @sightings == old @sightings

  // This has a sighting from each turtle so far. More sightings never cure a conflict, so two
  // turtles that were refused needn't be tried again.
  var tried = List<Size>()
  for holder in holders {
    invariant @sightings == old @sightings and all_hold(@sightings, tried, number)

    if tried.any(other => @turtle_of(other) == @turtle_of(holder)) { continue }
    var is_joined = false
    for other in tried {
      is_joined = @join(other, holder)
      if is_joined { break }
    }

    if not is_joined { tried.push(holder) }
  }
}

// Joins the turtles of two sightings, and returns false if they can't be one.
fn Turtles.join(edit self, first: Size, second: Size) -> Bool {
  proved require first < @sightings.size
    and second < @sightings.size
    and share_a_number(@sightings[first], @sightings[second])
  claim @sightings == old @sightings

  if @conflict(@turtle_of(first), @turtle_of(second)) is not none { return false }
  @groups.merge(first, second)
  true
}

pub fn Turtles.turtle_of(self, sighting: Size) -> Size { @groups.group_of[sighting] }

// Returns why two different turtles can't be one, or none if they could.
pub fn Turtles.conflict(self, first: Size, second: Size) -> Conflict? {
  conflict_between(@sightings, @groups.members[first], @groups.members[second])
}
