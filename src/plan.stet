// The builds for all products, under one budget. One product's builds make no difference to
// another's, so each is planned by itself, and only its own combinations are in memory meanwhile.
import json { Json }
import ./builds { Build, plan_product }
import ./gallery { Gallery }
import ./product { Product }

// A number of pictures, and the gaps that they fill.
pub data Tally is Json { pictures: Int, gaps: Int }

// How many of the sold combinations have a picture in every required view.
pub data Complete is Json { now: Int, after: Int, of: Int }

pub data Plan { builds: List<Build>, left: Tally, complete: Complete }

pub data UnknownProducts { ids: List<Text> }

// The products with these ids, in the catalog's order, or all of them if there are no ids.
pub fn products_to_plan(products: [Product], ids: [Text]) -> List<Product> {
  named = Set.of(ids)
  unknown = named.difference(Set.of(products.map(product => product.id)))
  if not unknown.is_empty() { fail UnknownProducts { ids: unknown.keys().sorted() } }

  products.filter(product => ids.is_empty() or named.has(product.id))
}

pub fn taken_on(builds: [Build]) -> Tally {
  Tally {
    pictures: builds.sum(build => build.pictures.size),
    gaps: builds.sum(build => build.gaps),
  }
}

fn left_after(builds: [Build], galleries: [Gallery]) -> Tally {
  taken = taken_on(builds)
  Tally {
    pictures: galleries.sum(gallery => gallery.missing_count()) - taken.pictures,
    gaps: galleries.sum(gallery => gallery.gap_count()) - taken.gaps,
  }
}

pub fn plan_shoot(galleries: [Gallery], budget: Size?) -> Plan {
  var builds = List<Build>(), now = 0
  for at in 0..galleries.size {
    planned = plan_product(galleries, at, budget)
    now += planned.complete_now
    builds.append(take planned.builds)
  }

  // No build fills more than its product's last did, and the sort is stable. So each product's
  // builds keep their order, and ties go to the earlier product.
  builds.sort_by(build => -build.gaps)
  if budget is some(limit) { builds.truncate(limit) }

  complete = Complete {
    now,
    after: now + builds.sum(build => build.completes),
    of: galleries.sum(gallery => gallery.looks.sold_count),
  }

  Plan { left: left_after(builds, galleries), builds, complete }
}
