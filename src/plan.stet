// The builds for all products, under one budget. One product's builds make no difference to
// another's, so each is planned by itself, and only its own combinations are in memory meanwhile.
part plan_lemmas

import json { Json }
import ./builds {
  Piece, UsedSample, gain, gains_at_most, is_greedy, is_sound_build, is_sound_sample, is_taken,
  plan_product, takes, takes_all, takes_nothing_twice, times_taken, uses_showroom,
}
import ./gallery { Gallery, is_missing }
import ./looks { Look, has_look }
import ./product { Combination, Product, is_sold }
import ./showroom { Sample }

// A number of pictures, and the gaps that they fill.
pub data Tally is Json { pictures: Int, gaps: Int }

// How many of the sold combinations have a picture in every required view.
pub data Complete is Json { now: Int, after: Int, of: Int }

pub data Plan { samples: List<UsedSample>, builds: List<Piece>, left: Tally, complete: Complete }

pub data UnknownProducts { ids: List<Text> }

// The products with these ids, in the catalog's order, or all of them if there are no ids.
pub fn products_to_plan(products: [Product], ids: [Text]) -> List<Product> {
  claim succeeds == every id in ids {
    any product in products { product.id == id }
  }

  claim if succeeds {
    identical(result, products.filter(product => ids.is_empty() or ids.has(product.id)))
  }

  named = Set.of(ids)
  unknown = named.difference(Set.of(products.map(product => product.id)))
  if not unknown.is_empty() { fail UnknownProducts { ids: unknown.keys().sorted() } }

  products.filter(product => ids.is_empty() or named.has(product.id))
}

pub fn taken_on(samples: [UsedSample], builds: [Piece]) -> Tally {
  Tally {
    pictures: samples.sum(used => used.piece.pictures.size)
      + builds.sum(build => build.pictures.size),
    gaps: samples.sum(used => used.piece.gaps) + builds.sum(build => build.gaps),
  }
}

fn left_after(taken: Tally, galleries: [Gallery]) -> Tally {
  Tally {
    pictures: galleries.sum(gallery => gallery.missing_count()) - taken.pictures,
    gaps: galleries.sum(gallery => gallery.gap_count()) - taken.gaps,
  }
}

// At its turn, no build of any product would have filled more gaps.
pub spec fn has_best_first(galleries: [Gallery], showroom: [Sample], builds: [Piece]) -> Bool {
  every turn, build in builds {
    every at, gallery in galleries {
      gains_at_most(gallery, at, showroom, builds[..turn], build.gaps)
    }
  }
}

// What rules 2, 4, 5 and 6 of NOTES.md say of a plan, but for how those for two budgets compare.
pub spec fn is_plan_for(
  plan: Plan,
  galleries: [Gallery],
  showroom: [Sample],
  budget: Size?,
) -> Bool {
  taken = plan.samples.sum(used => used.piece.pictures.size)
    + plan.builds.sum(build => build.pictures.size)
  (every used in plan.samples { is_sound_sample(galleries, showroom, used) })
    and (every at in 1..plan.samples.size { plan.samples[at - 1].turn <= plan.samples[at].turn })
    and (every at, gallery in galleries { uses_showroom(gallery, at, showroom, plan.samples) })
    and (every build in plan.builds { is_sound_build(galleries, showroom, build) })
    and takes_nothing_twice(plan.builds)
    and plan.left.pictures + taken == galleries.sum(
      gallery => gallery.looks.groups.keys().count(look => is_missing(gallery, look))
    )
    and has_best_first(galleries, showroom, plan.builds)
    and (if budget is some(limit) { plan.builds.size <= limit })
    and (budget is some(limit) and plan.builds.size == limit
      or every at, gallery in galleries { takes_all(gallery, at, showroom, plan.builds) })
}

// The studio never photographs what isn't sold, or a piece that lacks what its picture is to show.
pub proof fn no_wrong_piece_is_shot(
  plan: Plan,
  galleries: [Gallery],
  showroom: [Sample],
  budget: Size?,
) {
  require is_plan_for(plan, galleries, showroom, budget)
  claim every piece in plan.samples.map(used => used.piece) + plan.builds {
    subject = galleries[piece.gallery].product
    is_sold(subject, piece.combination)
      and every picture in piece.pictures { has_look(subject, piece.combination, picture.look) }
  }
}

// Nor does it take a picture twice, or one that isn't needed. With no budget, it misses none.
pub proof fn each_picture_is_taken_once(
  plan: Plan,
  galleries: [Gallery],
  showroom: [Sample],
  budget: Size?,
  at: Size,
  look: Look,
) {
  require is_plan_for(plan, galleries, showroom, budget), at < galleries.size

  spec times =
    times_taken(plan.samples, at, look) + plan.builds.count(build => takes(build, at, look))
  spec needed = if is_missing(galleries[at], look) { 1 } else { 0 }
  claim if budget is none { times == needed } else { times <= needed }
}

pub fn plan_shoot(galleries: [Gallery], showroom: [Sample], budget: Size?) -> Plan {
  claim is_plan_for(result, galleries, showroom, budget)

  var samples = List<UsedSample>(), builds = List<Piece>(), now = 0
  for at in 0..galleries.size {
    invariant every used in samples {
      used.piece.gallery < at and is_sound_sample(galleries, showroom, used)
    }

    invariant every earlier in 0..at {
      uses_showroom(galleries[earlier], earlier, showroom, samples)
    }

    invariant every build in builds {
      build.gallery < at and is_sound_build(galleries, showroom, build)
    }

    invariant takes_nothing_twice(builds)
    invariant every earlier in 0..at {
      is_greedy(galleries[earlier], earlier, showroom, builds_of(builds, earlier), budget)
    }

    planned = plan_product(galleries, at, showroom, budget)
    proof one_more_product(builds, planned.builds, at)
    now += planned.complete_now
    samples.append(take planned.samples)
    builds.append(take planned.builds)
  }

  samples.sort_by(used => used.turn)

  // No build fills more than its product's last did, and the sort is stable. So each product's
  // builds keep their order, and ties go to the earlier product.
  spec unsorted = builds
  builds.sort_by(build => -build.gaps)
  spec ranked = builds
  prove takes_nothing_twice(ranked)
  if budget is some(limit) { builds.truncate(limit) }
  proof ranking_is_greedy(galleries, showroom, unsorted, ranked, builds, budget)

  complete = Complete {
    now,
    after: now + samples.sum(used => used.piece.completes) + builds.sum(build => build.completes),
    of: galleries.sum(gallery => gallery.looks.sold_count),
  }

  Plan { left: left_after(taken_on(samples, builds), galleries), samples, builds, complete }
}
