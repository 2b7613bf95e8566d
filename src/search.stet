// Follows tag numbers through the projects' records until they lead nowhere new.
import tasks
import ./project { Project, Question }
import ./record { Name, Record, RecordId }
import ./reply { Reply, Unreadable, read_record }
import ./tag { Tag }

// These keep each address short, and the load on a small server light.
const batch_size = 50
const max_calls_at_once = 4

pub type SearchFailed { pub message: Text }

// All that has been found so far. No number is asked about twice.
pub type Search {
  projects: List<Project>,
  pub readonly records: Map<RecordId, Record> = Map(),
  pub readonly unreadable: Set<Unreadable> = Set(),
  project_named: Map<Name, Size> = Map(),  // learned from the replies
  asked_tags: Set<Tag> = Set(),
  asked_ids: Set<RecordId> = Set(),
}
  claim every id, record in @records { record.id == id }

pub fn Search.new(take projects: List<Project>) -> Search { Search { projects } }

data Call { project: Size, question: Question }

// Finds the records with these numbers, then those with any other number on those, and so on. It
// fails if any call does, since a history with a hole in it would look complete.
pub fn Search.follow(edit self, tags: [Tag]) { @follow_calls(@calls_for_tags(tags)) }

// The same, but from these records. It has to come after a search by number, whose replies say
// which server is which project.
pub fn Search.follow_records(edit self, ids: [RecordId]) { @follow_calls(@calls_for_ids(ids)) }

fn Search.follow_calls(edit self, take first: List<Call>) {
  var calls = first
  while not calls.is_empty() {
    replies = tasks.map(calls, max_tasks: max_calls_at_once, call => ask(@projects, call))
    var found = List<Record>()
    for at, reply in replies { found += @keep(calls[at], reply) }

    numbers = found.flat_map(record => record.observation.numbers())

    // If a copy's numbers were mistyped, no search by number would reach its original.
    originals = found.filter_map(record => record.copy_of)
    calls = @calls_for_tags(numbers) + @calls_for_ids(originals)
  }
}

fn ask(projects: [Project], call: Call) -> Reply {
  project = projects[call.project]
  project.ask(call.question) catch e {
    fail SearchFailed { message: "can't search {project.setting}: {e.operator_message()}" }
  }
}

fn Search.calls_for_tags(edit self, tags: [Tag]) -> List<Call> {
  var new_tags = List<Tag>(), calls = List<Call>()
  for tag in tags {
    if @asked_tags.add(tag) { new_tags.push(tag) }
  }

  for batch in new_tags.chunks(batch_size) {
    for project in 0..@projects.size { calls.push(Call { project, question: :by_tag(copy batch) }) }
  }

  calls
}

fn Search.calls_for_ids(edit self, records: [RecordId]) -> List<Call> {
  var wanted = Map<Size, List<Name>>(), calls = List<Call>()
  for record in records {
    project = @project_named.get(record.project) else continue
    if not @records.has(record) and @asked_ids.add(record) {
      wanted.get_or_insert(project, []).push(record.id)
    }
  }

  for project, ids in wanted {
    for batch in ids.chunks(batch_size) {
      calls.push(Call { project, question: :by_id(copy batch) })
    }
  }

  calls
}

// Keeps the records in a reply, and returns those that are new.
fn Search.keep(edit self, call: Call, reply: Reply) -> List<Record> {
  if @project_named.get_or_insert(reply.project, call.project) != call.project {
    fail SearchFailed { message: "both servers say that they are the project {reply.project}" }
  }

  var found = List<Record>()
  for sent in reply.sightings {
    record = read_record(reply.project, sent) catch unreadable {
      @unreadable.add(unreadable)
      continue
    }

    if not answers(record, call.question) { continue }
    if @records.get(record.id) is some(known) {
      if known != record {
        @unreadable.add(Unreadable { name: "{record.id}", reason: "another record has this id" })
      }
    } else {
      @records[record.id] = record
      found.push(record)
    }
  }

  found
}

// A server that matches loosely would otherwise lead the search through all of its records.
fn answers(record: Record, question: Question) -> Bool {
  match question {
    :by_tag(tags) => tags.any(tag => record.observation.has_number(tag))
    :by_id(ids) => ids.has(record.id.id)
  }
}
