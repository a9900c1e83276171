// Steps in the proofs of builds.stet.
part of builds

// It has the position of each of the first `done` combinations that has the look, just once.
spec fn has_positions(
  product: Product,
  sold: [Combination],
  done: Int,
  look: Look,
  lacking: [Size],
) -> Bool {
  0 <= done <= sold.size
    and lacking.size == count_with_look(product, sold[..done], look)
    and every at, combination in sold {
      lacking.count_of(at) == if at < done and has_look(product, combination, look) { 1 } else { 0 }
    }
}

spec fn is_index(gallery: Gallery, sold: [Combination], wanted: Wanted) -> Bool {
  every look, lacking in wanted {
    is_missing(gallery, look)
      and lacking.size == gaps_of(gallery, look)
      and has_positions(gallery.product, sold, sold.size, look, lacking)
  }
}

spec fn is_what_is_left(
  gallery: Gallery,
  at: Int,
  showroom: [Sample],
  builds: [Piece],
  wanted: Wanted,
) -> Bool {
  every look: Look {
    wanted.has(look) == (needs_build(gallery, showroom, look) and not is_taken(builds, at, look))
  }
}

spec fn share(lacking: [Size], at: Int) -> Int { lacking.count_of(at) * lacking.size }

spec fn are_gains(wanted: Wanted, amounts: [Int]) -> Bool {
  every at, amount in amounts {
    amount == wanted.entry_list().sum(entry => share(entry.value, at))
  }
}

// The gaps that are filled by the wanted pictures that the combination can give.
spec fn worth(product: Product, wanted: Wanted, combination: [Size]) -> Int {
  wanted.entry_list()
    .sum(entry => if has_look(product, combination, entry.key) { entry.value.size } else { 0 })
}

proof fn sum_over_subset(few: [Look], all: [Look], f: fn(Look) -> Int) {
  require few.all_distinct(item => item), all.all_distinct(item => item)
  require every item in few { all.has(item) }
  claim few.sum(f) == all.sum(item => if few.has(item) { f(item) } else { 0 })

  if few.last() is some(last) and all.find(last) is some(at) {
    rest = few[..few.size - 1]
    sum_over_subset(rest, all, f)
    sum_differs_at(
      all,
      at,
      item => if few.has(item) { f(item) } else { 0 },
      item => if rest.has(item) { f(item) } else { 0 },
    )
  }
}

proof fn counts_agree(gallery: Gallery, sold: [Combination]) {
  require lists_all_sold(gallery.product, sold)
  claim every look: Look {
    count_with_look(gallery.product, sold, look) == gaps_of(gallery, look)
  }

  prove is_permutation(sold, gallery.looks.sold)
}

proof fn worth_is_gain(
  gallery: Gallery,
  at: Int,
  showroom: [Sample],
  builds: [Piece],
  wanted: Wanted,
  combination: [Size],
) {
  require is_what_is_left(gallery, at, showroom, builds, wanted)
  require every look, lacking in wanted { lacking.size == gaps_of(gallery, look) }
  claim worth(gallery.product, wanted, combination)
    == gain(gallery, at, showroom, builds, combination)

  sum_over_subset(
    wanted.keys(),
    gallery.looks.groups.keys(),
    look => if has_look(gallery.product, combination, look) { gaps_of(gallery, look) } else { 0 },
  )
}

proof fn gains_are_true(
  gallery: Gallery,
  at: Int,
  showroom: [Sample],
  sold: [Combination],
  builds: [Piece],
  wanted: Wanted,
  amounts: [Int],
) {
  require is_index(gallery, sold, wanted), is_what_is_left(gallery, at, showroom, builds, wanted)
  require amounts.size == sold.size, are_gains(wanted, amounts)
  claim every position, combination in sold {
    amounts[position] == worth(gallery.product, wanted, combination)
  }

  claim every position, combination in sold {
    amounts[position] == gain(gallery, at, showroom, builds, combination)
  } by {
    worth_is_gain(gallery, at, showroom, builds, wanted, combination)
  }
}

proof fn no_gain_means_none_wanted(
  gallery: Gallery,
  sold: [Combination],
  wanted: Wanted,
  amounts: [Int],
) {
  require lists_all_sold(gallery.product, sold), is_index(gallery, sold, wanted)
  require amounts.size == sold.size, are_gains(wanted, amounts)
  claim every look, _ in wanted {
    any amount in amounts { amount > 0 }
  } by {
    if sold.find(gallery.looks.groups[look].first) is some(at) { prove amounts[at] > 0 }
  }
}
