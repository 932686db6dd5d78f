// Facts about which lists `joins` and `every_way` have.
part of lists

pub proof fn joins_has<T: Exact>(starts: [[T]], ends: [[T]]) {
  claim every start in starts {
    every end in ends { joins(starts, ends).has(start + end) }
  }

  claim every both in joins(starts, ends) {
    any start in starts {
      any end in ends { both == start + end }
    }
  }
}

pub proof fn joins_of_subsets<T: Exact>(a: [[T]], b: [[T]], more_a: [[T]], more_b: [[T]]) {
  require is_subset(a, more_a), is_subset(b, more_b)
  claim is_subset(joins(a, b), joins(more_a, more_b))

  joins_has(more_a, more_b)
}

pub proof fn same_choices_same_ways<T: Exact>(a: [[[T]]], b: [[[T]]]) {
  require a.size == b.size, every at in 0..a.size { same_members(a[at], b[at]) }
  claim same_members(every_way(a), every_way(b))

  if a.size > 0 {
    n = a.size - 1
    same_choices_same_ways(a[..n], b[..n])
    joins_of_subsets(every_way(a[..n]), a[n], every_way(b[..n]), b[n])
  }
}

pub proof fn there_is_a_way<T: Exact>(choices: [[[T]]]) {
  require every options in choices {
    options.size > 0 and every option in options { option.size > 0 }
  }

  claim every_way(choices).size > 0
  claim every way in every_way(choices) { way.size >= choices.size }

  if choices.size > 0 {
    n = choices.size - 1
    there_is_a_way(choices[..n])
  }
}

pub proof fn joins_mapped<T: Exact, U: Exact>(starts: [[T]], ends: [[T]], f: fn(T) -> U) {
  claim joins(starts, ends).map(both => both.map(f))
    == joins(starts.map(start => start.map(f)), ends.map(end => end.map(f)))
}

pub proof fn every_way_mapped<T: Exact, U: Exact>(choices: [[[T]]], f: fn(T) -> U) {
  claim every_way(choices).map(way => way.map(f))
    == every_way(choices.map(options => options.map(option => option.map(f))))

  if choices.size > 0 {
    n = choices.size - 1
    every_way_mapped(choices[..n], f)
    joins_mapped(every_way(choices[..n]), choices[n], f)
  }
}

pub proof fn joins_regrouped<T: Exact>(a: [[T]], b: [[T]], c: [[T]]) {
  claim same_members(joins(joins(a, b), c), joins(a, joins(b, c)))

  joins_has(a, b)
  joins_has(b, c)
  joins_has(joins(a, b), c)
  joins_has(a, joins(b, c))
}

pub proof fn same_parts_same_joins<T: Exact>(a: [[T]], b: [[T]], other_a: [[T]], other_b: [[T]]) {
  require same_members(a, other_a), same_members(b, other_b)
  claim same_members(joins(a, b), joins(other_a, other_b))

  joins_of_subsets(a, b, other_a, other_b)
}

pub proof fn every_way_joined<T: Exact>(a: [[[T]]], b: [[[T]]]) {
  claim same_members(every_way(a + b), joins(every_way(a), every_way(b)))

  if b.size > 0 {
    n = b.size - 1
    every_way_joined(a, b[..n])
    same_parts_same_joins(every_way(a + b[..n]), b[n], joins(every_way(a), every_way(b[..n])), b[n])
    joins_regrouped(every_way(a), every_way(b[..n]), b[n])
  }
}
