// Why sorting the functions, or picking some of them, never repeats one.

part of group

spec fn ids_of(ranks: [Rank]) -> List<Id> { ranks.map(rank => rank.id) }

proof fn same_ids(a: [Rank], b: [Rank]) {
  require is_permutation(a, b)
  claim is_permutation(ids_of(a), ids_of(b))
}

spec fn has_same_ids(a: [Rank], b: [Rank], from: Int, to: Int) -> Bool {
  0 <= from <= to <= min(a.size, b.size) and are_reordered(a[from..to], b[from..to])
}

spec fn are_reordered(a: [Rank], b: [Rank]) -> Bool {
  opaque
  is_permutation(ids_of(a), ids_of(b))
}

proof fn parts_are_reordered(a: [Rank], b: [Rank], cuts: [Int], count: Int) {
  require 0 <= count < cuts.size, cuts[0] == 0
  require every k in 0..count { has_same_ids(a, b, cuts[k], cuts[k + 1]) }
  decreases count
  claim 0 <= cuts[count] <= min(a.size, b.size)
    and is_permutation(ids_of(a[..cuts[count]]), ids_of(b[..cuts[count]]))

  if count > 0 {
    (from, to) = (cuts[count - 1], cuts[count])
    prove has_same_ids(a, b, from, to)
    parts_are_reordered(a, b, cuts, count - 1)
    prove ids_of(b[..to]) == ids_of(b[..from]) + ids_of(b[from..to])
    unfold are_reordered(a[from..to], b[from..to])
  }
}
