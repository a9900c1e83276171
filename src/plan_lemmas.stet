// Steps in the proofs of plan.stet.
part of plan

spec fn builds_of(builds: [Piece], at: Int) -> [Piece] {
  builds.filter(build => build.gallery == at)
}

proof fn one_more_product(builds: [Piece], more: [Piece], at: Size) {
  require every build in builds { build.gallery < at }
  require every build in more { build.gallery == at }
  require takes_nothing_twice(builds), takes_nothing_twice(more)
  claim takes_nothing_twice(builds + more)
  claim identical(builds_of(builds + more, at), more)
  claim every earlier in 0..at {
    identical(builds_of(builds + more, earlier), builds_of(builds, earlier))
  }
}

spec fn is_ranked(builds: [Piece]) -> Bool {
  every later in 0..builds.size {
    every earlier in 0..later { builds[earlier].gaps >= builds[later].gaps }
  }
}

proof fn gains_only_fall(
  gallery: Gallery,
  at: Int,
  showroom: [Sample],
  few: [Piece],
  more: [Piece],
  gaps: Int,
) {
  require every build in few {
    any other in more { identical(other, build) }
  }

  require gains_at_most(gallery, at, showroom, few, gaps)
  claim gains_at_most(gallery, at, showroom, more, gaps)
}

// The product's builds that fill more gaps than this turn's have all been made. Its next one, if it
// has one, was the best that it had left. If not, it has nothing left, as the budget isn't spent.
proof fn no_product_does_better(
  gallery: Gallery,
  at: Int,
  showroom: [Sample],
  unsorted: [Piece],
  ranked: [Piece],
  budget: Size?,
  turn: Int,
) {
  require is_permutation(ranked, unsorted), is_ranked(ranked)
  require is_greedy(gallery, at, showroom, builds_of(unsorted, at), budget)
  require 0 <= turn < ranked.size, ranked[turn].gaps > 0, if budget is some(limit) { turn < limit }
  claim gains_at_most(gallery, at, showroom, ranked[..turn], ranked[turn].gaps)

  own = builds_of(unsorted, at)
  gaps = ranked[turn].gaps
  prove every build in own {
    if build.gaps > gaps {
      any other in ranked[..turn] { identical(other, build) }
    }
  }

  if own.find_where(build => build.gaps <= gaps) is some(next) {
    gains_only_fall(gallery, at, showroom, own[..next], ranked[..turn], gaps)
  } else {
    prove own.size <= unsorted.count(build => build.gaps > gaps)
    prove ranked[turn..].count(build => build.gaps > gaps) == 0
    prove own.size <= turn  // So it wasn't the budget that ended this product's plan.

    // Its builds left no picture, and they've all been made.
    gains_only_fall(gallery, at, showroom, own, ranked[..turn], gaps)
  }
}

proof fn ranking_is_greedy(
  galleries: [Gallery],
  showroom: [Sample],
  unsorted: [Piece],
  ranked: [Piece],
  kept: [Piece],
  budget: Size?,
) {
  require is_permutation(ranked, unsorted),
    is_ranked(ranked),
    every build in ranked { build.gaps > 0 }
  require every at, gallery in galleries {
    is_greedy(gallery, at, showroom, builds_of(unsorted, at), budget)
  }

  require identical(
    kept,
    if budget is some(limit) and limit < ranked.size { ranked[..limit] } else { ranked },
  )
  claim has_best_first(galleries, showroom, kept)
  claim budget is some(limit) and kept.size == limit
    or every at, gallery in galleries { takes_all(gallery, at, showroom, kept) }

  prove every turn, build in kept {
    every at, gallery in galleries {
      gains_at_most(gallery, at, showroom, kept[..turn], build.gaps)
    }
  } by {
    no_product_does_better(gallery, at, showroom, unsorted, ranked, budget, turn)
    prove identical(kept[..turn], ranked[..turn])
  }

  permutation_has_same_items(ranked, unsorted)
}
