// The rules in README.md and NOTES.md, written the slow and obvious way. It must share no logic
// with the program, or one slip would change both.
import ./approval { Approval, Change }
import ./record { Flipper, Observation, Reading, Record, RecordId }
import ./tag { Tag }

// ## The search

// Returns the records that the night's numbers and the approvals lead to, by way of other numbers
// and of originals.
pub fn closure(records: [Record], night_tags: [Text], approvals: [Approval]) -> List<Record> {
  var numbers = copy night_tags, ids = List<RecordId>()
  for approval in approvals {
    if approval.change is :number(written, meant) {
      numbers += ["{written}", "{meant}"]
    } else {
      ids.push(approval.record)
    }

    if approval.change is :copy_of(original) { ids.push(original) }
  }

  var found = records.filter(
    record => ids.has(record.id)
      or numbers_of(record.observation).any(number => numbers.has(number))
  )
  loop {
    next = records.first_where(
      record => not found.has(record)
        and found.any(
          known => known.copy_of == record.id
            or share_a_number([known.observation], [record.observation])
        )
    ) else return found
    found.push(next)
  }
}

// ## Copies and approvals

// The records of one visit, with the one that stands first.
pub data Visit {
  records: List<Record>,
  followed: List<Approval> = [],
  // These are the approvals that are each the last for a number on one of the records.
  last_words: List<Approval> = [],
  // by the place of a reading whose flipper was supplied
  flipper_from: Map<Size, RecordId> = Map(),
}

pub fn Visit.names(self) -> Text { @records.map(record => "{record.id}").join(" = ") }

pub fn Visit.observation(self) -> Observation {
  Observation {
    ..@records[0].observation,
    species: @records.filter_map(record => record.observation.species).first(),
    shell: @records.filter_map(record => record.observation.shell).first(),
  }
}

// 0 is an original, 1 is a copy of a record that's not here, and 2 is any other copy.
fn rank(records: [Record], record: Record) -> Int {
  original = record.copy_of else return 0
  if records.any(other => other != record and other.id == original) { 2 } else { 1 }
}

fn are_alike(a: Observation, b: Observation) -> Bool {
  not a.tags.is_empty()
    and (a.night, beach_of(a), a.activity, a.species, numbers_of(a))
      == (b.night, beach_of(b), b.activity, b.species, numbers_of(b))
}

fn unite(edit groups: List<Int>, first: Int, second: Int) {
  (kept, gone) = (groups[first], groups[second])
  groups = groups.map(group => if group == gone { kept } else { group })
}

pub fn visits_of(found: [Record]) -> List<Visit> {
  records = found.sorted_by(record => (rank(found, record), record.id))
  positions = List<Int>.filled_by(records.size, at => at)
  var groups = copy positions
  for i, a in records {
    for j, b in records {
      if a.copy_of is some(original) and (original == b.id or b.copy_of == original) {
        unite(edit groups, i, j)
      }
    }
  }

  for at, record in records {
    if rank(records, record) == 2 or record.is_not_a_copy { continue }
    first = records.find_where(
      other => not other.is_not_a_copy
        and rank(records, other) != 2
        and are_alike(record.observation, other.observation)
    ) else continue
    have_originals = [first, at].all(
      one => positions.any(other => groups[other] == groups[one] and records[other].copy_of is none)
    )
    if record.copy_of is none or not have_originals { unite(edit groups, first, at) }
  }

  Set.of(groups).keys().map(group => Visit {
    records: positions.filter(at => groups[at] == group).map(at => records[at]),
  })
}

// Returns the record that supplied each flipper.
fn supply_flippers(edit records: List<Record>) -> Map<Size, RecordId> {
  var flipper_from = Map<Size, RecordId>()
  for other in copy records[1..] {
    for copied in other.observation.tags {
      for place in 0..records[0].observation.tags.size {
        edit reading = records[0].observation.tags[place]
        if reading.number == copied.number
            and reading.flipper is none
            and copied.flipper is not none {
          reading.flipper = copied.flipper
          flipper_from[place] = other.id
        }
      }
    }
  }

  flipper_from
}

// Returns a sentence for each thing that the copy contradicts, and that another record supplied.
pub fn sources_against(copied: Observation, visit: Visit) -> Text {
  (own, used) = (visit.records[0].observation, visit.observation())
  var sentences = List<Text>()
  for record in visit.records {
    if own.species is none
        and not [none, used.species].has(copied.species)
        and record.observation.species == used.species {
      sentences.push(" The species is from {record.id}.")
      break
    }
  }

  for record in visit.records {
    if own.shell is none
        and not [none, used.shell].has(copied.shell)
        and record.observation.shell == used.shell {
      sentences.push(" The shell is from {record.id}.")
      break
    }
  }

  for place, reading in used.tags {
    source = visit.flipper_from.get(place) else continue
    if not flippers_of([used], reading.number).has_all(flippers_of([copied], reading.number)) {
      sentences.push_unique(" The flipper of {reading.number} is from {source}.")
    }
  }

  sentences.join("")
}

// Whether the copy has the same numbers, and all else that it says can be read from the sighting.
pub fn adds_nothing(copied: Observation, sighting: Observation) -> Bool {
  (copied.night, beach_of(copied), copied.activity)
      == (sighting.night, beach_of(sighting), sighting.activity)
    and [none, sighting.species].has(copied.species)
    and [none, sighting.shell].has(copied.shell)
    and Set.of(numbers_of(copied)) == Set.of(numbers_of(sighting))
    and copied.tags.all(reading => sighting.tags.any(full => abridged(full).has(reading)))
}

fn abridged(reading: Reading) -> List<Reading> {
  [
    reading,
    Reading { ..reading, flipper: none },
    Reading { ..reading, event: :seen },
    Reading { number: reading.number },
  ]
}

// The row that shows a record under a contradiction, with one space between its words.
pub fn row_of(id: RecordId, observation: Observation) -> Text {
  var row = "{id} {observation.night} {observation.activity.name} {observation.beach.trim()}"
  if observation.species is some(species) { row += " {species.title}" }
  row + shell_and_tags(observation)
}

pub fn shell_and_tags(observation: Observation) -> Text {
  var row = ""
  if observation.shell is some(length) { row += " {(F64(length) / 10).to_fixed(1)} cm" }
  for at, reading in observation.tags {
    row += if at == 0 { " {reading.number}" } else { ", {reading.number}" }
    if reading.flipper is some(flipper) { row += " {flipper.code}" }
    if reading.event is not :seen { row += " {reading.event.name}" }
  }

  row
}

// Each approval looks at the records as they were written, and writes over any earlier one.
pub fn approved(visit: Visit, approvals: [Approval]) -> Visit {
  own = approvals.filter(approval => visit.records.any(record => record.id == approval.record))
  var records = copy visit.records, followed = Map<Text, Approval>()
  for approval in own {
    for at, record in visit.records {
      if correct(edit records[at].observation, record.observation, approval.change) {
        up_to_meant = "{approval}".trim_prefix("{approval.record}").cut('=').0
        followed[up_to_meant] = approval
      }
    }
  }

  flipper_from = supply_flippers(edit records)
  var meant_for = Map<Text, Text>(), last_words = Map<Text, Approval>()
  for approval in own {
    :number(written, meant) = approval.change else continue
    meant_for[written] = meant
    if all_numbers(visit).has(written) { last_words[written] = approval }
  }

  for at, record in visit.records {
    for place, reading in record.observation.tags {
      if is_changed(reading.number, numbers_of(record.observation), meant_for) {
        records[at].observation.tags[place].number = Tag(meant_for[reading.number])
        followed[reading.number] = last_words[reading.number]
      }
    }
  }

  Visit { records, followed: followed.values(), last_words: last_words.values(), flipper_from }
}

// An approval isn't followed on a record that already has MEANT, unless another that's followed
// there changes that number. Those that wait for each other in a circle are never followed.
fn is_changed(
  number: Str,
  on_record: [Text],
  meant_for: Map<Text, Text>,
  waiting: [Text] = [],
) -> Bool {
  meant = meant_for.get(number) else return false
  if waiting.has(number) { return false }
  not on_record.has(meant) or is_changed(meant, on_record, meant_for, waiting + ["{number}"])
}

// Returns whether the record, as it was written, has the value that's to be corrected.
pub fn correct(edit now: Observation, was: Observation, change: Change) -> Bool {
  match change {
    :night(written, meant) if was.night == written => now.night = meant
    :activity(written, meant) if was.activity == written => now.activity = meant
    :shell(written, meant) if was.shell == written => now.shell = meant
    else => {
      var has_it = false
      for place, reading in was.tags {
        match change {
          :flipper(tag, written, meant) if reading.number == tag and reading.flipper == written =>
            now.tags[place].flipper = meant
          :event(tag, written, meant) if reading.number == tag and reading.event == written =>
            now.tags[place].event = meant
          else => continue
        }

        has_it = true
      }

      return has_it
    }
  }

  true
}

fn as_marked(records: [Record], approvals: [Approval]) -> List<Record> {
  var marked = copy records
  for approval in approvals {
    edit record = marked.first_where(record => record.id == approval.record) else continue
    record.copy_of = if approval.change is :copy_of(original) { original } else { none }
    record.is_not_a_copy = approval.change is :not_a_copy
  }

  marked
}

// Returns each two records of different species that are in one visit, both ways around.
fn mixed_pairs(records: [Record]) -> List<(RecordId, RecordId)> {
  var pairs = List<(RecordId, RecordId)>()
  for visit in visits_of(records) {
    known = visit.records.filter(record => record.observation.species is not none)
    for a in known {
      for b in known {
        if a.observation.species != b.observation.species { pairs.push((a.id, b.id)) }
      }
    }
  }

  pairs
}

fn can_all_be_followed(records: [Record], approvals: [Approval]) -> Bool {
  called_copies = approvals.filter(one => one.change is :copy_of(_)).map(one => one.record)
  before = mixed_pairs(records)
  mixed_pairs(as_marked(records, approvals))
    .all(pair => before.has(pair) and not called_copies.has(pair.0))
}

fn are_connected(a: Record, b: Record, approvals: [Approval]) -> Bool {
  (x, y) = (a.observation, b.observation)
  a.copy_of == b.id
    or (a.copy_of is not none and a.copy_of == b.copy_of)
    or approvals.has(Approval { record: a.id, change: :copy_of(b.id) })
    or (x.night, beach_of(x), x.activity, x.species, numbers_of(x))
      == (y.night, beach_of(y), y.activity, y.species, numbers_of(y))
}

fn marks_to_follow(records: [Record], approvals: [Approval]) -> List<Approval> {
  var wanted = List<Approval>()
  for approval in approvals {
    if approval.change is not :copy_of(_) | :not_a_copy { continue }
    wanted.retain(earlier => earlier.record != approval.record)
    ids = records.map(record => record.id)
    if approval.change is :copy_of(original) and not ids.has(original) { continue }
    if ids.has(approval.record) { wanted.push(approval) }
  }

  var groups = List<Int>.filled_by(records.size, at => at), followed = List<Approval>()
  for i, a in records {
    for j, b in records {
      if are_connected(a, b, wanted) { unite(edit groups, i, j) }
    }
  }

  group_of = Map.of_pairs(List.filled_by(records.size, at => (records[at].id, groups[at])))
  for approval in wanted {
    related = wanted.filter(other => group_of[other.record] == group_of[approval.record])
    so_far = related.filter(other => followed.has(other) or other == approval)
    if can_all_be_followed(records, related) or can_all_be_followed(records, so_far) {
      followed.push(approval)
    }
  }

  followed
}

pub fn approved_visits(found: [Record], approvals: [Approval]) -> List<Visit> {
  marks = marks_to_follow(found, approvals)
  var visits = visits_of(as_marked(found, marks)).map(visit => approved(visit, approvals))
  for edit visit in visits {
    visit.followed += marks.filter(mark => visit.records.any(record => record.id == mark.record))
  }

  visits
}

// Returns the visits that belong in the report.
pub fn visits_to_print(visits: [Visit], night_tags: [Text]) -> List<Visit> {
  var numbers = copy night_tags, printed = List<Visit>()
  loop {
    next = visits.first_where(
      visit => not printed.has(visit) and all_numbers(visit).any(number => numbers.has(number))
    ) else return printed
    numbers += all_numbers(next)
    printed.push(next)
  }
}

pub fn all_numbers(visit: Visit) -> List<Text> {
  visit.records.flat_map(record => numbers_of(record.observation))
}

// ## Suggestions

// Returns the visits that were found, and those that only a lookalike led to, among the records
// that were fetched in the end. A copy that only a lookalike led to is no evidence.
pub fn visits_in_evidence(
  found: [Record],
  fetched: [Record],
  approvals: [Approval],
) -> List<Visit> {
  others = visits_of(as_marked(fetched, marks_to_follow(found, approvals)))
    .filter(visit => not visit.records.any(record => found.any(known => known.id == record.id)))
  approved_visits(found, approvals) + others.map(visit => approved(visit, approvals))
}

// Returns the visit's numbers that were read two or more together on another visit.
pub fn read_together_elsewhere(visit: Visit, visits: [Visit]) -> Set<Text> {
  own = visit.observation()
  var together = Set<Text>()
  for other in visits.filter(one => one != visit).map(one => one.observation()) {
    if own.species is some(a) and other.species is some(b) and a != b { continue }
    in_common = Set.of(numbers_of(own)).intersection(Set.of(numbers_of(other)))
    if in_common.size > 1 { together.add_all(in_common) }
  }

  together
}

pub fn looks_swapped(visit: Visit, printed: [Visit]) -> Bool {
  own = visit.observation()
  [a, b] = Set.of(numbers_of(own)).keys() else return false
  [at_a] = flippers_of([own], a).keys() else return false
  [at_b] = flippers_of([own], b).keys() else return false
  var lead = 0
  for other in printed.map(one => one.observation()) {
    if own.species is not none and other.species is not none and own.species != other.species {
      continue
    }

    for (number, flipper, vote) in [(a, at_b, 1), (b, at_a, 1), (a, at_a, -1), (b, at_b, -1)] {
      if flippers_of([other], number).has(flipper) { lead += vote }
    }
  }

  lead > 0
}

pub fn looks_like_late_copy(later: Visit, earlier: Visit, approvals: [Approval]) -> Bool {
  [a] = earlier.records else return false
  [b] = later.records else return false
  last_word =
    approvals.last_where(one => one.record == b.id and one.change is :copy_of(_) | :not_a_copy)
  [a, b].all(record => record.copy_of is none and record.observation.activity is :nest)
    and a.id.project != b.id.project
    and b.observation.night.day_number() == a.observation.night.day_number() + 1
    and are_alike(a.observation, Observation { ..b.observation, night: a.observation.night })
    and last_word?.change != :not_a_copy
}

// ## Seasons

// Returns the report's last section.
pub fn nests_by_season(histories: [List<Visit>], month: Int) -> Text {
  var section = "Nests by season\n", all = List<(Int, Record)>()
  for at, history in histories {
    nests = history
      .map(visit => (at, visit.records[0]))
      .filter(one => one.1.observation.activity is :nest)
    all += nests
    for year in 2000..2050 {
      (begins, next) = ("{year}-{month.zero_pad(2)}-01", "{year + 1}-{month.zero_pad(2)}-01")
      during = nests.filter(one => begins <= "{one.1.observation.night}" < next)
      if during.is_empty() { continue }
      name = if month == 1 { "{year}" } else { "{year}/{year + 1}" }
      section += "  Turtle {at + 1}, {name}: {nests_in_words(during)}\n"
    }
  }

  section + "  In all: {nests_in_words(all)}\n"
}

// Each record comes with its turtle, who lays one nest in a night.
fn nests_in_words(records: [(Int, Record)]) -> Text {
  var shares = List<Text>()
  for project in ["north", "south"] {
    own = records.filter(one => one.1.id.project == project)
    if not own.is_empty() { shares.push("{project} {nests_among(own)}") }
  }

  words = nests_among(records).with_noun("nest")
  if shares.is_empty() { words } else { "{words} ({shares.join(", ")})" }
}

fn nests_among(records: [(Int, Record)]) -> Size {
  Set.of(records.map(((turtle, record)) => (turtle, record.observation.night))).size
}

// ## Links

// Whether one animal could have been met on all of these occasions.
pub fn could_be_one_animal(history: [Observation]) -> Bool {
  for i, earlier in history {
    for j, later in history {
      if i == j or earlier.night > later.night { continue }
      if not could_follow(earlier, later) { return false }
      if history.any(between => tag_came_back(history, earlier, between, later)) { return false }
    }
  }

  true
}

fn could_follow(earlier: Observation, later: Observation) -> Bool {
  days = later.night.day_number() - earlier.night.day_number()
  if earlier.species is some(a) and later.species is some(b) and a != b { return false }
  if earlier.shell is some(a) and later.shell is some(b) {
    if a - b > 50 or (b - a - 50) * 365 > 20 * days { return false }
  }

  for x in earlier.tags {
    for y in later.tags {
      if x.number != y.number { continue }
      if x.flipper is some(a) and y.flipper is some(b) and a != b { return false }
      if days > 0 and (x.event is :removed or y.event is :applied) { return false }
    }
  }

  if earlier.activity is :nest and later.activity is :nest {
    if 1 <= days <= 6 or (days == 0 and beach_of(earlier) != beach_of(later)) { return false }
  }

  days == 0 or earlier.activity is not :dead or later.activity is :dead
}

fn tag_came_back(
  history: [Observation],
  earlier: Observation,
  between: Observation,
  later: Observation,
) -> Bool {
  if not (earlier.night < between.night < later.night) { return false }
  earlier.tags.any(
    tag => numbers_of(later).has(tag.number)
      and not numbers_of(between).has(tag.number)
      and between.tags.any(
        other => flippers_of(history, tag.number).has_any(flippers_of(history, other.number))
      )
  )
}

fn flippers_of(history: [Observation], number: Str) -> Set<Flipper> {
  readings = history.flat_map(one => one.tags.filter(tag => tag.number == number))
  Set.of(readings.filter_map(tag => tag.flipper))
}

fn beach_of(observation: Observation) -> Text { observation.beach.trim().lower_ascii() }

pub fn numbers_of(observation: Observation) -> List<Text> {
  observation.tags.map(reading => "{reading.number}").sorted()
}

fn share_a_number(first: [Observation], second: [Observation]) -> Bool {
  first.any(a => second.any(b => numbers_of(a).any(number => numbers_of(b).has(number))))
}

// Each history is possible and is held together by its numbers, and no two could be joined.
pub fn expect_well_linked(histories: [List<Observation>]) {
  for i, history in histories {
    expect could_be_one_animal(history)

    var connected: List<Observation> = [history[0]]
    for _ in history {
      connected += history.filter(
        one => not connected.has(one) and share_a_number(connected, [one])
      )
    }

    expect history.all(one => connected.has(one))

    for other in histories[..i] {
      expect not (share_a_number(history, other) and could_be_one_animal(history + other))
    }
  }
}
