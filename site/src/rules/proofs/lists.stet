// Lemmas about any list, which have nothing to do with water polo.

pub proof fn filters_combine<T: Exact>(
  xs: [T],
  f: fn(T) -> Bool,
  g: fn(T) -> Bool,
  both: fn(T) -> Bool,
) {
  require every x in xs { both(x) == (f(x) and g(x)) }
  claim identical(xs.filter(f).filter(g), xs.filter(both))
}

pub proof fn filter_keeps_distinct<T: Exact>(xs: [T], f: fn(T) -> Bool) {
  require xs.all_distinct(x => x)
  claim xs.filter(f).all_distinct(x => x)

  if xs.size > 0 { filter_keeps_distinct(xs[..xs.size - 1], f) }
}

pub proof fn counts_agree<A: Exact, B: Exact>(
  xs: [A],
  f: fn(A) -> Bool,
  ys: [B],
  g: fn(B) -> Bool,
) {
  require xs.size == ys.size and every index in 0..xs.size { f(xs[index]) == g(ys[index]) }
  claim xs.count(f) == ys.count(g)

  if xs.size > 0 { counts_agree(xs[..xs.size - 1], f, ys[..ys.size - 1], g) }
}

pub proof fn sums_add_up<T: Exact>(
  xs: [T],
  f: fn(T) -> Bool,
  g: fn(T) -> Bool,
  either: fn(T) -> Bool,
  term: fn(T) -> Int,
) {
  require every x in xs { Int(either(x)) == Int(f(x)) + Int(g(x)) }
  claim xs.filter(either).sum(term) == xs.filter(f).sum(term) + xs.filter(g).sum(term)

  if xs.size > 0 { sums_add_up(xs[..xs.size - 1], f, g, either, term) }
}
