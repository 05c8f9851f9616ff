// Definitions and lemmas about counting, for the other modules' claims and proofs.

pub spec fn distinct<T: Exact + Equal>(xs: [T]) -> [T] {
  claim result.all_distinct(x => x)
  claim every x in xs { result.has(x) }
  claim every x in result { xs.has(x) }

  last = xs.last() else return []
  earlier = distinct(xs[..xs.size - 1])
  if earlier.has(last) { earlier } else { earlier + [last] }
}

// Two lists without repeats have equal counts, if their tests pick out the same items.
pub proof fn same_count<T: Exact>(xs: [T], f: fn(T) -> Bool, ys: [T], g: fn(T) -> Bool) {
  require xs.all_distinct(x => x), ys.all_distinct(y => y)
  require every x in xs {
    if f(x) { ys.has(x) and g(x) }
  }

  require every y in ys {
    if g(y) { xs.has(y) and f(y) }
  }

  claim xs.count(f) == ys.count(g)

  pigeonhole(xs.filter(f), x => x, ys.filter(g))
  pigeonhole(ys.filter(g), y => y, xs.filter(f))
}

pub proof fn set_count<T: Key + Copy>(set: Set<T>, f: fn(T) -> Bool, ys: [T], g: fn(T) -> Bool) {
  require ys.all_distinct(y => y)
  require every x: T { (set.has(x) and f(x)) == (ys.has(x) and g(x)) }
  claim set.keys().count(f) == ys.count(g)

  same_count(set.keys(), f, ys, g)
}

pub proof fn keys_are_distinct<K: Key + Copy, V: Any>(map: Map<K, V>) {
  claim map.keys().all_distinct(key => key)
}
