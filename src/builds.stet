// Chooses the pieces of one product to build, and the pictures to take on each.
import ./gains { Gains }
import ./gallery { Gallery }
import ./looks { Look, look_of }
import ./product { Combination }

pub data Picture { look: Look, gaps: Int }

// `gallery` is a position in the list of galleries. `completes` counts the combinations that get
// their last missing picture from this build.
pub data Build {
  gallery: Size,
  combination: Combination,
  pictures: List<Picture>,
  gaps: Int,
  completes: Int,
}

// `complete_now` counts the combinations that lack no picture, before anything is built.
pub data ProductPlan { builds: List<Build>, complete_now: Int }

// Each picture that's still to be taken, with the positions of the sold combinations that lack it.
// Any of those can give it, and it fills one gap for each.
type Wanted = Map<Look, List<Size>>

fn wanted_by(gallery: Gallery, sold: [Combination]) -> Wanted {
  var wanted: Wanted = Map()
  for look, _ in gallery.looks.groups {
    if gallery.has_gaps_in(look) { wanted[look] = [] }
  }

  for view in 0..gallery.product.views.size {
    if not gallery.product.views[view].is_required { continue }
    for at, combination in sold {
      look = look_of(gallery.product, view, combination)
      if edit wanted.get(look) is some(lacking) { lacking.push(at) }
    }
  }

  wanted
}

fn gains_from(wanted: Wanted, sold_count: Size) -> Gains {
  var amounts = List.filled(sold_count, 0)
  for _, lacking in wanted {
    for at in lacking { amounts[at] += lacking.size }
  }

  Gains(amounts)
}

// Takes every wanted picture that the combination can give.
fn build(
  galleries: [Gallery],
  at: Size,
  combination: Combination,
  edit wanted: Wanted,
  edit gains: Gains,
) -> Build {
  var pictures = List<Picture>(), completes = 0
  for view in 0..galleries[at].product.views.size {
    look = look_of(galleries[at].product, view, combination)
    lacking = wanted.swap_remove(look) else continue
    for other in lacking { gains.lower(other, lacking.size) }

    completes += lacking.count(other => gains.amounts[other] == 0)
    pictures.push(Picture { look, gaps: lacking.size })
  }

  pictures.sort_by(picture => -picture.gaps)
  Build {
    gallery: at,
    combination,
    gaps: pictures.sum(picture => picture.gaps),
    pictures,
    completes,
  }
}

// Each build is the one that fills the most gaps after those before it, or the first such.
pub fn plan_product(galleries: [Gallery], at: Size, budget: Size?) -> ProductPlan {
  sold = galleries[at].product.sold_combinations()
  var wanted = wanted_by(galleries[at], sold), gains = gains_from(wanted, sold.size)
  complete_now = gains.amounts.count(amount => amount == 0)

  var builds = List<Build>()
  while builds.size != budget {
    best = gains.best() else break
    builds.push(build(galleries, at, sold[best], edit wanted, edit gains))
  }

  ProductPlan { builds, complete_now }
}
