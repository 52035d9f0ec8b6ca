// The chain's five editions. A town is known by its place in the list, so it can be renamed freely.

pub const town_count = 5

pub type Town = Size where it < town_count

pub const all_towns: List<Town> = [0, 1, 2, 3, 4]

// The code and its claims both go by this list, so neither would notice a town that it left out.
pub proof fn no_town_is_left_out(town: Town) {
  claim all_towns.size == town_count and all_towns[town] == town
}

// Sorts the towns into groups that have equal values, given a value for each town. The groups are
// in the order of their first towns.
pub fn group_alike<T: Equal>(values: [T]) -> List<List<Town>> {
  require values.size == town_count
  claim every group in result { not group.is_empty() }
  claim every town in all_towns { result.count(group => group.has(town)) == 1 }
  claim every group in result {
    every a in group {
      every b in all_towns { group.has(b) == (values[a] == values[b]) }
    }
  }

  var groups = List<List<Town>>()
  for first in 0..town_count {
    invariant every town in 0..first { groups.count(group => group.has(town)) == 1 }
    invariant every town in all_towns { groups.count(group => group.has(town)) <= 1 }
    invariant every group in groups { is_alike(group, values) }

    if groups.any(group => group.has(first)) { continue }
    groups.push(all_towns.filter(town => values[town] == values[first]))
  }

  groups
}

spec fn is_alike<T: Equal>(group: [Town], values: [T]) -> Bool {
  not group.is_empty() and every a in group {
    every b in all_towns { group.has(b) == (values[a] == values[b]) }
  }
}

expect group_alike([7, 7, 7, 7, 7]) == [[0, 1, 2, 3, 4]]
expect group_alike([9, 7, 9, 8, 7]) == [[0, 2], [1, 4], [3]]
