// Lists that stand for sets of choices, and ways to join the choices.
part proofs/lists

pub spec fn is_subset<T: Exact>(some_of: [T], all: [T]) -> Bool {
  every item in some_of { all.has(item) }
}

// The lists may differ in order and in repeats.
pub spec fn same_members<T: Exact>(a: [T], b: [T]) -> Bool { is_subset(a, b) and is_subset(b, a) }

pub spec fn is_suffix(end: [u8], whole: [u8]) -> Bool {
  end.size <= whole.size and whole[whole.size - end.size..] == end
}

pub spec fn joins<T: Exact>(starts: [[T]], ends: [[T]]) -> [[T]] {
  starts.flat_map(start => ends.map(end => start + end))
}

// Every way to choose one list from each of the choices, joined in order.
pub spec fn every_way<T: Exact>(choices: [[[T]]]) -> [[T]] {
  last = choices.last() else return [[]]
  joins(every_way(choices[..choices.size - 1]), last)
}

pub fn combinations<T: Copy>(choices: [List<List<T>>]) -> List<List<T>> {
  claim identical(result, every_way(choices))

  var joined: List<List<T>> = [[]]
  for at, options in choices {
    invariant identical(joined, every_way(choices[..at]))

    joined = joined.flat_map(start => options.map(option => start + option))
  }

  joined
}

// Keeps the first of the items that are equal.
pub fn without_repeats<T: Key>(take items: List<T>) -> List<T> {
  claim same_members(result, old items) and result.all_distinct(item => item)

  var seen = Set<T>()
  for item in take items { seen.put(item) }
  seen.into_list()
}

test "each choice goes with each of the others, in order" {
  expect combinations([[[1], [2, 3]], [[4], [5]]]) == [[1, 4], [1, 5], [2, 3, 4], [2, 3, 5]]
}
