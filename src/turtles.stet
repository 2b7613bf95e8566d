// Decides which sightings are of the same turtle. Nothing else can join two histories.
import ./conflict {
  Conflict, conflict_between, clash_remains, could_be_one_turtle, histories_clash,
  no_tag_comes_back, species_agree,
}
import ./partition { Partition }
import ./sighting { Sighting }
import ./tag { Tag }

// Each group is a turtle, and its members are positions in `sightings`.
pub type Turtles { pub readonly sightings: List<Sighting>, pub readonly groups: Partition }
  claim @groups.group_of.size == @sightings.size
  // **No impossible link,** whether it's direct or goes through other sightings.
  claim every i, a in @sightings {
    every j, b in @sightings {
      if i != j and @groups.group_of[i] == @groups.group_of[j] {
        could_be_one_turtle(a.observation, b.observation)
      }
    }
  }
  claim every history in @groups.members { no_tag_comes_back(@sightings, history) }
  // **Only exact numbers link.** However the sightings are put on two sides, if no number is on
  // both sides then no turtle is.
  claim every side: Set<Int> {
    if no_number_crosses(side, @sightings) { @groups.no_group_crosses(side) }
  }

spec fn no_number_crosses(side: Set<Int>, sightings: [Sighting]) -> Bool {
  every i, a in sightings {
    every j, b in sightings {
      if share_a_number(a, b) { side.has(i) == side.has(j) }
    }
  }
}

spec fn share_a_number(a: Sighting, b: Sighting) -> Bool {
  any x in a.observation.tags {
    any y in b.observation.tags { x.number == y.number }
  }
}

// **Species are never mixed,** not even through a sighting whose species wasn't recorded.
pub proof fn no_turtle_has_two_species(turtles: Turtles, i: Size, j: Size) {
  require i < turtles.sightings.size, j < turtles.sightings.size
  require turtles.groups.group_of[i] == turtles.groups.group_of[j]
  claim species_agree(turtles.sightings[i].observation, turtles.sightings[j].observation)
}

// The turtles of these two sightings are one, or can't be.
spec fn is_settled(sightings: [Sighting], groups: Partition, i: Int, j: Int) -> Bool {
  groups.group_of.get(i) is some(a)
    and groups.group_of.get(j) is some(b)
    and (a == b or histories_clash(sightings, groups.members[a], groups.members[b]))
}

spec fn all_settled(sightings: [Sighting], groups: Partition, positions: [Size]) -> Bool {
  every i in positions {
    every j in positions { is_settled(sightings, groups, i, j) }
  }
}

// Nothing that was together has been parted.
spec fn only_merged(before: Partition, after: Partition) -> Bool {
  before.group_of.size == after.group_of.size and every i, a in before.group_of {
    every j, b in before.group_of {
      if a == b { after.group_of[i] == after.group_of[j] }
    }
  }
}

proof fn stays_settled(sightings: [Sighting], before: Partition, after: Partition, i: Int, j: Int) {
  require only_merged(before, after), is_settled(sightings, before, i, j)
  claim is_settled(sightings, after, i, j) and is_settled(sightings, after, j, i)

  if before.group_of[i] != before.group_of[j] {
    clash_remains(
      sightings,
      before.members[before.group_of[i]],
      before.members[before.group_of[j]],
      after.members[after.group_of[i]],
      after.members[after.group_of[j]],
    )
  }
}

proof fn all_stay_settled(sightings: [Sighting], before: Partition, after: Partition) {
  require only_merged(before, after)
  claim every i in 0..before.group_of.size {
    every j in 0..before.group_of.size {
      if is_settled(sightings, before, i, j) {
        is_settled(sightings, after, i, j) and is_settled(sightings, after, j, i)
      }
    }
  } by {
    stays_settled(sightings, before, after, i, j)
  }
}

// Joins the sightings that share a number, except where that would make an impossible history.
// Where a sighting could go to either of two turtles, the one with the older number gets it.
pub fn link(take sightings: List<Sighting>) -> Turtles {
  claim result.sightings == old sightings

  // **No link is refused without a reason.**
  claim every i, a in result.sightings {
    every j, b in result.sightings {
      if share_a_number(a, b) { is_settled(result.sightings, result.groups, i, j) }
    }
  }

  everything = List<Size>.filled_by(sightings.size, at => at)
  by_number = holders_by_number(sightings, everything)
  var turtles = Turtles { groups: Partition(sightings.size), sightings }

  // Two numbers are seldom both misread, so those links go first, and a weaker one can't block
  // them.
  for number, holders in by_number {
    for other, holders_of_both in holders_by_number(turtles.sightings, holders) {
      if number < other { turtles.join_all(holders_of_both, other) }
    }
  }

  for number, holders in by_number {
    invariant every done, its_holders in by_number {
      if not _rest.has(done) { all_settled(turtles.sightings, turtles.groups, its_holders) }
    }

    spec before = turtles.groups
    turtles.join_all(holders, number)
    proof all_stay_settled(turtles.sightings, before, turtles.groups)
  }

  turtles
}

spec fn all_hold(sightings: [Sighting], holders: [Size], number: Str) -> Bool {
  every at in holders {
    at < sightings.size and any x in sightings[at].observation.tags { x.number == number }
  }
}

// Each number is listed with the sightings that have it, and with no others.
pub spec fn lists_every_holder(by_number: Map<Tag, List<Size>>, sightings: [Sighting]) -> Bool {
  (every number, holders in by_number { all_hold(sightings, holders, number) })
    and every at, sighting in sightings {
      every reading in sighting.observation.tags {
        by_number.get(reading.number) is some(holders) and holders.has(at)
      }
    }
}

// Returns the sightings that have each number, out of those at these positions.
pub fn holders_by_number(sightings: [Sighting], among: [Size]) -> Map<Tag, List<Size>> {
  claim every number, holders in result { all_hold(sightings, holders, number) }
  claim every at in among {
    every reading in sightings[at].observation.tags {
      result.get(reading.number) is some(holders) and holders.has(at)
    }
  }

  var by_number = Map<Tag, List<Size>>()
  for at in among {
    for reading in sightings[at].observation.tags {
      by_number.get_or_insert(reading.number, []).push(at)
    }
  }

  by_number
}

fn Turtles.join_all(edit self, holders: [Size], number: Tag) {
  proved require all_hold(@sightings, holders, number)
  claim @sightings == old @sightings
  claim only_merged(old @groups, @groups)
  claim all_settled(@sightings, @groups, holders)

  // This has a sighting from each turtle so far. More sightings never cure a conflict, so two
  // turtles that were refused needn't be tried again.
  var tried = List<Size>()
  for done, holder in holders {
    invariant only_merged(old @groups, @groups) and all_settled(@sightings, @groups, tried)
    invariant every earlier in holders[..done] { is_with_any(@groups, earlier, tried) }

    if tried.any(other => @turtle_of(other) == @turtle_of(holder)) { continue }
    spec before = @groups
    if not @join_any(tried, holder, number) { tried.push(holder) }
    proof all_stay_settled(@sightings, before, @groups)
  }
}

spec fn is_with_any(groups: Partition, item: Size, others: [Size]) -> Bool {
  any other in others { groups.group_of.get(other) == groups.group_of.get(item) }
}

// Joins a sighting's turtle to the first of the others' that she could be. Returns false if there's
// none.
fn Turtles.join_any(edit self, others: [Size], holder: Size, number: Tag) -> Bool {
  proved require all_hold(@sightings, others, number) and all_hold(@sightings, [holder], number)
  claim @sightings == old @sightings
  claim only_merged(old @groups, @groups)
  claim if result {
    is_with_any(@groups, holder, others)
  } else {
    @groups == old @groups
      and every other in others { is_settled(@sightings, @groups, other, holder) }
  }

  for other in others {
    if @join(other, holder) { return true }
  }

  false
}

// Joins the turtles of two sightings, and returns false if they can't be one.
fn Turtles.join(edit self, first: Size, second: Size) -> Bool {
  proved require first < @sightings.size
    and second < @sightings.size
    and share_a_number(@sightings[first], @sightings[second])
  claim @sightings == old @sightings
  claim only_merged(old @groups, @groups)
  claim if result {
    @groups.group_of[first] == @groups.group_of[second]
  } else {
    @groups == old @groups and is_settled(@sightings, @groups, first, second)
  }

  if @conflict(@turtle_of(first), @turtle_of(second)) is not none { return false }
  @groups.merge(first, second)
  true
}

pub fn Turtles.turtle_of(self, sighting: Size) -> Size { @groups.group_of[sighting] }

// Returns why two different turtles can't be one, or none if they could.
pub fn Turtles.conflict(self, first: Size, second: Size) -> Conflict? {
  conflict_between(@sightings, @groups.members[first], @groups.members[second])
}
