// Sorts the items 0, 1, 2… into groups, which can only be merged.

// A group is named by a number, and is left empty once it has been merged into another.
pub type Partition { pub readonly group_of: List<Size>, pub readonly members: List<List<Size>> }
  claim @group_of.size == @members.size
  // **Exactly one group.** Each item is listed once in its own group, and in no other.
  claim every item, group in @group_of { group < @members.size and @members[group].has(item) }
  claim every group, items in @members {
    every item in items { item < @group_of.size and @group_of[item] == group }
  }
  claim every items in @members {
    every i in 0..items.size {
      every j in 0..i { items[i] != items[j] }
    }
  }

// Starts with each item in a group of its own.
pub fn Partition.new(size: Size) -> Partition {
  claim result.group_of.size == size
  claim every item, group in result.group_of { group == item }
  claim every group, items in result.members { items == [group] }

  Partition {
    group_of: List<Size>.filled_by(size, item => item),
    members: List<List<Size>>.filled_by(size, item => [item]),
  }
}

// Merges the groups that hold these two items.
pub fn Partition.merge(edit self, first: Size, second: Size) {
  require first < @group_of.size, second < @group_of.size
  claim @group_of.size == old @group_of.size
  claim every item, group in old @group_of {
    @group_of[item] == if group == (old @group_of)[second] { (old @group_of)[first] } else { group }
  }

  claim every group, items in old @members {
    @members[group] == items
      or @members[group].is_empty()
      or @members[group] == items + (old @members)[(old @group_of)[second]]
        and group == (old @group_of)[first]
  }

  kept = @group_of[first]
  emptied = @group_of[second]
  if kept == emptied { return }

  moved = replace(edit @members[emptied], [])
  for item in moved { @group_of[item] = kept }
  @members[kept].extend(moved)
}

// Returns the groups that aren't empty, each in rising order, in the order of their first items.
pub fn Partition.groups(self) -> List<List<Size>> {
  claim every items in result { not items.is_empty() and @is_group(items) }
  claim every item in 0..@group_of.size {
    any items in result { items.has(item) }
  }

  claim every i, a in result {
    every j, b in result {
      if i != j { @group_of[a[0]] != @group_of[b[0]] }
    }
  }

  all = List<Size>.filled_by(@members.size, group => group)
  in_use = all.filter(group => not @members[group].is_empty())
  prove every group in @group_of { all[group] == group and in_use.has(all[group]) }
  found = in_use.map(group => @sorted_members(group))
  prove every at, items in found {
    not items.is_empty() and @is_group(items) and @group_of[items[0]] == in_use[at]
  }

  prove every item in 0..@group_of.size {
    any items in found { items.has(item) }
  }

  found.sorted()
}

// Returns a group's items in rising order.
pub fn Partition.sorted_members(self, group: Size) -> List<Size> {
  claim @is_group(result)
  claim every item in result { @members[group].has(item) }
  claim every item in @members[group] { result.has(item) }

  @members[group].sorted()
}

// These are all of one group's items, each once, in rising order.
pub spec fn Partition.is_group(self, items: [Size]) -> Bool {
  (every item in items {
    item < @group_of.size
      and every other, group in @group_of { items.has(other) == (group == @group_of[item]) }
  })
    and every j in 0..items.size {
      every i in 0..j { items[i] < items[j] }
    }
}

// Each group is wholly inside `side`, or wholly outside it.
pub spec fn Partition.no_group_crosses(self, side: Set<Int>) -> Bool {
  every i, a in @group_of {
    every j, b in @group_of {
      if a == b { side.has(i) == side.has(j) }
    }
  }
}

test "a merge takes both items' whole groups" {
  var partition = Partition(5)
  partition.merge(4, 1)
  partition.merge(3, 0)
  expect "{partition.groups()}" == "[[0, 3], [1, 4], [2]]"

  partition.merge(1, 3)
  partition.merge(0, 4)
  expect "{partition.groups()}" == "[[0, 1, 3, 4], [2]]"
}
