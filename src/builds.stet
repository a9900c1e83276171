// Chooses the pieces of one product to build, and the pictures to take on each of those and on its
// samples.
part builds_lemmas

import ./gains { Gains }
import ./gallery { Gallery, is_missing }
import ./looks { Look, count_with_look, has_look, look_of }
import ./product { Combination, Product, is_sold, lists_all_sold }
import ./showroom { Sample }
import ./sold_search { sold_combinations }

pub data Picture { look: Look, gaps: Int }

// A build or a showroom sample, and the pictures to take on it. `gallery` is a position in the list
// of galleries. `completes` counts the combinations that get their last missing picture from it.
pub data Piece {
  gallery: Size,
  combination: Combination,
  pictures: List<Picture>,
  gaps: Int,
  completes: Int,
}

// A sample that takes some pictures. `turn` is its position among all the samples that were given.
pub data UsedSample { turn: Size, piece: Piece }

// `complete_now` counts the combinations that lack no picture, before any is taken.
pub data ProductPlan { samples: List<UsedSample>, builds: List<Piece>, complete_now: Int }

// ## What the samples and the builds have to be

pub spec fn gaps_of(gallery: Gallery, look: Look) -> Int {
  count_with_look(gallery.product, gallery.looks.sold, look)
}

// It's sold, and has what each of its pictures shows. Those are all missing, and all different.
pub spec fn is_sound(galleries: [Gallery], piece: Piece) -> Bool {
  gallery = galleries.get(piece.gallery) else return false
  is_sold(gallery.product, piece.combination)
    and piece.gaps == piece.pictures.sum(picture => picture.gaps)
    and piece.pictures.all_distinct(picture => picture.look)
    and every picture in piece.pictures {
      has_look(gallery.product, piece.combination, picture.look)
        and is_missing(gallery, picture.look)
        and picture.gaps == gaps_of(gallery, picture.look)
    }
}

pub spec fn takes(piece: Piece, at: Int, look: Look) -> Bool {
  piece.gallery == at and any picture in piece.pictures { picture.look == look }
}

pub spec fn is_taken(builds: [Piece], at: Int, look: Look) -> Bool {
  any piece in builds { takes(piece, at, look) }
}

pub spec fn takes_nothing_twice(builds: [Piece]) -> Bool {
  every at: Size {
    every look: Look { builds.count(piece => takes(piece, at, look)) <= 1 }
  }
}

// The sample is of this product, is sold, and has what the picture shows.
spec fn can_give(sample: Sample, product: Product, look: Look) -> Bool {
  sample.product == product.id
    and is_sold(product, sample.combination)
    and has_look(product, sample.combination, look)
}

pub spec fn is_in_showroom(showroom: [Sample], product: Product, look: Look) -> Bool {
  any sample in showroom { can_give(sample, product, look) }
}

// The piece is the sample that was given at its turn, and no earlier one could give its pictures.
pub spec fn is_sound_sample(galleries: [Gallery], showroom: [Sample], used: UsedSample) -> Bool {
  gallery = galleries.get(used.piece.gallery) else return false
  sample = showroom.get(used.turn) else return false
  sample.product == gallery.product.id
    and sample.combination == used.piece.combination
    and is_sound(galleries, used.piece)
    and used.piece.pictures.size > 0
    and every picture in used.piece.pictures {
      not is_in_showroom(showroom[..used.turn], gallery.product, picture.look)
    }
}

// It fills a gap, and no sample could give any of its pictures.
pub spec fn is_sound_build(galleries: [Gallery], showroom: [Sample], piece: Piece) -> Bool {
  gallery = galleries.get(piece.gallery) else return false
  is_sound(galleries, piece) and piece.gaps > 0 and every picture in piece.pictures {
    not is_in_showroom(showroom, gallery.product, picture.look)
  }
}

pub spec fn times_taken(samples: [UsedSample], at: Int, look: Look) -> Int {
  samples.count(used => takes(used.piece, at, look))
}

// They take each missing picture that the showroom can give just once, and no other.
pub spec fn uses_showroom(
  gallery: Gallery,
  at: Int,
  showroom: [Sample],
  samples: [UsedSample],
) -> Bool {
  every look: Look {
    is_free = is_missing(gallery, look) and is_in_showroom(showroom, gallery.product, look)
    times_taken(samples, at, look) == if is_free { 1 } else { 0 }
  }
}

spec fn needs_build(gallery: Gallery, showroom: [Sample], look: Look) -> Bool {
  is_missing(gallery, look) and not is_in_showroom(showroom, gallery.product, look)
}

// The gaps that the combination would fill, if it were built after the samples and `earlier`.
pub spec fn gain(
  gallery: Gallery,
  at: Int,
  showroom: [Sample],
  earlier: [Piece],
  combination: [Size],
) -> Int {
  gallery.looks.groups.keys().sum(look => {
    is_left = needs_build(gallery, showroom, look) and not is_taken(earlier, at, look)
    if is_left and has_look(gallery.product, combination, look) {
      gaps_of(gallery, look)
    } else {
      0
    }
  })
}

// After `earlier`, no build of this product would fill more than this many gaps.
pub spec fn gains_at_most(
  gallery: Gallery,
  at: Int,
  showroom: [Sample],
  earlier: [Piece],
  gaps: Int,
) -> Bool {
  every combination: Combination {
    if is_sold(gallery.product, combination) {
      gain(gallery, at, showroom, earlier, combination) <= gaps
    }
  }
}

pub spec fn takes_all(gallery: Gallery, at: Int, showroom: [Sample], builds: [Piece]) -> Bool {
  every look: Look {
    if needs_build(gallery, showroom, look) { is_taken(builds, at, look) }
  }
}

// No build of this product beats one of these at its turn, and only the budget leaves a picture.
pub spec fn is_greedy(
  gallery: Gallery,
  at: Int,
  showroom: [Sample],
  builds: [Piece],
  budget: Size?,
) -> Bool {
  (every turn, piece in builds {
    gains_at_most(gallery, at, showroom, builds[..turn], piece.gaps)
  })
    and (budget is some(limit) and builds.size == limit or takes_all(gallery, at, showroom, builds))
}

// ## Choosing them

// Each picture that's still to be taken, with the positions of the sold combinations that lack it.
// Any of those can give it, and it fills one gap for each.
type Wanted = Map<Look, List<Size>>

fn wanted_by(gallery: Gallery, sold: [Combination]) -> Wanted {
  proved require lists_all_sold(gallery.product, sold)
  claim every look: Look { result.has(look) == is_missing(gallery, look) }
  claim is_index(gallery, sold, result)

  var wanted: Wanted = Map()
  for look, _ in gallery.looks.groups {
    if gallery.has_gaps_in(look) { wanted[look] = [] }
  }

  for view in 0..gallery.product.views.size {
    invariant every look: Look { wanted.has(look) == is_missing(gallery, look) }
    invariant every look, lacking in wanted {
      has_positions(
        gallery.product,
        sold,
        if look.view < view { sold.size } else { 0 },
        look,
        lacking,
      )
    }

    if not gallery.product.views[view].is_required { continue }
    for at, combination in sold {
      invariant every look: Look { wanted.has(look) == is_missing(gallery, look) }
      invariant every look, lacking in wanted {
        done = if look.view < view { sold.size } else if look.view == view { at } else { 0 }
        has_positions(gallery.product, sold, done, look, lacking)
      }

      look = look_of(gallery.product, view, combination)
      if edit wanted.get(look) is some(lacking) { lacking.push(at) }
    }
  }

  proof counts_agree(gallery, sold)
  wanted
}

fn gains_from(wanted: Wanted, sold_count: Size) -> Gains {
  claim result.amounts.size == sold_count and are_gains(wanted, result.amounts)

  var amounts = List.filled(sold_count, 0)
  for _, lacking in wanted {
    for at in lacking { amounts[at] += lacking.size }
  }

  Gains(amounts)
}

// Takes every wanted picture that the combination can give.
fn photograph(
  galleries: [Gallery],
  at: Size,
  combination: Combination,
  edit wanted: Wanted,
  edit gains: Gains,
) -> Piece {
  proved require at < galleries.size and is_sold(galleries[at].product, combination)
  proved require every look, lacking in wanted {
    is_missing(galleries[at], look) and lacking.size == gaps_of(galleries[at], look)
  }

  proved require are_gains(wanted, gains.amounts)
  claim result.gallery == at and is_sound(galleries, result)
  claim result.gaps == worth(galleries[at].product, old wanted, combination)
  claim every look: Look {
    (old wanted).has(look) == (wanted.has(look) or takes(result, at, look))
  }

  claim every look, lacking in wanted {
    (old wanted).get(look) == lacking and not takes(result, at, look)
  }

  claim gains.amounts.size == old gains.amounts.size and are_gains(wanted, gains.amounts)

  var pictures = List<Picture>(), completes = 0
  for view in 0..galleries[at].product.views.size {
    invariant gains.amounts.size == old gains.amounts.size and are_gains(wanted, gains.amounts)
    invariant every look, lacking in wanted {
      (old wanted).get(look) == lacking
        and not (look.view < view and has_look(galleries[at].product, combination, look))
    }

    invariant every look, _ in old wanted {
      wanted.has(look) or any picture in pictures { picture.look == look }
    }

    invariant every picture in pictures {
      picture.look.view < view
        and has_look(galleries[at].product, combination, picture.look)
        and (old wanted).has(picture.look)
        and picture.gaps == gaps_of(galleries[at], picture.look)
    }

    invariant pictures.all_distinct(picture => picture.look)
    invariant pictures.sum(picture => picture.gaps)
        + worth(galleries[at].product, wanted, combination)
      == worth(galleries[at].product, old wanted, combination)

    look = look_of(galleries[at].product, view, combination)
    lacking = wanted.swap_remove(look) else continue
    spec before = gains.amounts
    for done, other in lacking {
      invariant gains.amounts.size == before.size and every position, amount in gains.amounts {
        amount == before[position] - lacking[..done].count_of(position) * lacking.size
      }

      gains.lower(other, lacking.size)
    }

    completes += lacking.count(other => gains.amounts[other] == 0)
    pictures.push(Picture { look, gaps: lacking.size })
  }

  pictures.sort_by(picture => -picture.gaps)
  Piece {
    gallery: at,
    combination,
    gaps: pictures.sum(picture => picture.gaps),
    pictures,
    completes,
  }
}

// The product's own samples each take what they can, in turn. One that isn't sold may have all that
// a picture shows, but the studio is never asked to photograph it (rule 2 of NOTES.md).
fn use_samples(
  galleries: [Gallery],
  at: Size,
  showroom: [Sample],
  edit wanted: Wanted,
  edit gains: Gains,
) -> List<UsedSample> {
  proved require at < galleries.size and are_gains(wanted, gains.amounts)
  proved require every look: Look { wanted.has(look) == is_missing(galleries[at], look) }
  proved require every look, lacking in wanted { lacking.size == gaps_of(galleries[at], look) }
  claim every each in result {
    each.piece.gallery == at and is_sound_sample(galleries, showroom, each)
  }

  claim uses_showroom(galleries[at], at, showroom, result)
  claim every look: Look {
    wanted.has(look) == needs_build(galleries[at], showroom, look)
  }

  claim every look, lacking in wanted { (old wanted).get(look) == lacking }
  claim gains.amounts.size == old gains.amounts.size and are_gains(wanted, gains.amounts)

  subject = galleries[at].product
  var used = List<UsedSample>()
  for turn, sample in showroom {
    // The samples so far have taken just what they can give, and the rest is still wanted.
    invariant uses_showroom(galleries[at], at, showroom[..turn], used)
    invariant every look: Look {
      wanted.has(look) == needs_build(galleries[at], showroom[..turn], look)
    }

    if sample.product != subject.id or not subject.sells(sample.combination) { continue }
    piece = photograph(galleries, at, sample.combination, edit wanted, edit gains)
    if not piece.pictures.is_empty() { used.push(UsedSample { turn, piece }) }
  }

  used
}

// The samples come first. Then each build is the one that fills the most gaps after those before
// it, or the first such.
pub fn plan_product(
  galleries: [Gallery],
  at: Size,
  showroom: [Sample],
  budget: Size?,
) -> ProductPlan {
  proved require at < galleries.size
  claim every used in result.samples {
    used.piece.gallery == at and is_sound_sample(galleries, showroom, used)
  }

  claim uses_showroom(galleries[at], at, showroom, result.samples)
  claim every piece in result.builds {
    piece.gallery == at and is_sound_build(galleries, showroom, piece)
  }

  claim takes_nothing_twice(result.builds)
  claim is_greedy(galleries[at], at, showroom, result.builds, budget)

  sold = sold_combinations(galleries[at].product)
  var wanted = wanted_by(galleries[at], sold), gains = gains_from(wanted, sold.size)
  complete_now = gains.amounts.count(amount => amount == 0)
  samples = use_samples(galleries, at, showroom, edit wanted, edit gains)

  var builds = List<Piece>()
  while builds.size != budget {
    invariant is_index(galleries[at], sold, wanted)
      and is_what_is_left(galleries[at], at, showroom, builds, wanted)

    invariant every turn, piece in builds {
      gains_at_most(galleries[at], at, showroom, builds[..turn], piece.gaps)
    }

    best = gains.best() else break
    proof gains_are_true(galleries[at], at, showroom, sold, builds, wanted, gains.amounts)
    prove gains_at_most(galleries[at], at, showroom, builds, gains.amounts[best])
    builds.push(photograph(galleries, at, sold[best], edit wanted, edit gains))
  }

  proof no_gain_means_none_wanted(galleries[at], sold, wanted, gains.amounts)
  ProductPlan { samples, builds, complete_now }
}
