// The lemmas behind the claims in units.stet.
part of units

proof fn filter_keeps_distinct<T: Exact>(xs: [T], f: fn(T) -> Bool) {
  require xs.all_distinct(x => x)
  claim xs.filter(f).all_distinct(x => x)

  if xs.size > 0 { filter_keeps_distinct(xs[..xs.size - 1], f) }
}
