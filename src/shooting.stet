// The pictures to take. Each gap has exactly one look, and only a picture of that look fills it. So
// one shot for each look with gaps is the shortest list there is, and no search is needed.
import ./gallery { Gallery, is_missing }
import ./looks { Look, count_with_look, has_look }
import ./product { Combination, Product, is_sold }

// `gallery` is a position in the list of galleries, and `combination` is the one to photograph.
pub data Shot { gallery: Size, look: Look, combination: Combination, gaps_filled: Int }

// The name and the value of each option that the combination has, but the picture won't show.
pub fn Shot.hidden_choices(self, product: Product) -> List<(Text, Text)> {
  var hidden = List<(Text, Text)>()
  for at, option in product.options {
    if not product.views[@look.view].shows.has(at) { hidden.push(option.choice(@combination[at])) }
  }

  hidden
}

// The shot is of something that's sold, in a required view, and its gallery has no such picture. It
// fills one gap for each sold combination that has its look.
spec fn is_needed(galleries: [Gallery], shot: Shot) -> Bool {
  gallery = galleries.get(shot.gallery) else return false
  gallery.looks.groups.has(shot.look)
    and is_sold(gallery.product, shot.combination)
    and has_look(gallery.product, shot.combination, shot.look)
    and gallery.product.views[shot.look.view].is_required
    and not gallery.pictures.has(shot.look)
    and shot.gaps_filled == count_with_look(gallery.product, gallery.looks.sold, shot.look)
}

spec fn is_proposed(shots: [Shot], gallery: Int, look: Look) -> Bool {
  any shot in shots { shot.gallery == gallery and shot.look == look }
}

spec fn has_no_repeats(shots: [Shot]) -> Bool {
  every shot in shots {
    shots.count(other => other.gallery == shot.gallery and other.look == shot.look) == 1
  }
}

fn shots_for(galleries: [Gallery], at: Size) -> List<Shot> {
  proved require at < galleries.size
  claim every shot in result { shot.gallery == at and is_needed(galleries, shot) }
  claim has_no_repeats(result)
  claim every look, _ in galleries[at].looks.groups {
    if galleries[at].has_gaps_in(look) { is_proposed(result, at, look) }
  }

  var shots = List<Shot>()
  for look, group in galleries[at].looks.groups {
    if galleries[at].has_gaps_in(look) {
      shots.push(Shot { gallery: at, look, combination: group.first, gaps_filled: group.count })
    }
  }

  shots
}

// Every required view of everything that's sold has an existing picture or a proposed one.
pub spec fn fills_every_gap(shots: [Shot], galleries: [Gallery]) -> Bool {
  every at, gallery in galleries {
    every combination: Combination {
      every view in 0..gallery.product.views.size {
        if is_sold(gallery.product, combination) and gallery.product.views[view].is_required {
          any look, _ in gallery.looks.groups {
            look.view == view
              and has_look(gallery.product, combination, look)
              and (gallery.pictures.has(look) or is_proposed(shots, at, look))
          }
        }
      }
    }
  }
}

pub spec fn is_shooting_list(shots: [Shot], galleries: [Gallery]) -> Bool {
  (every shot in shots { is_needed(galleries, shot) })
    and has_no_repeats(shots)
    and (every at in 1..shots.size { shots[at - 1].gaps_filled >= shots[at].gaps_filled })
    and fills_every_gap(shots, galleries)
}

// A plan is made from the missing pictures, without this list. They're the same pictures.
pub proof fn lists_what_is_missing(shots: [Shot], galleries: [Gallery], at: Size, look: Look) {
  require is_shooting_list(shots, galleries), at < galleries.size
  claim is_proposed(shots, at, look) == is_missing(galleries[at], look)

  if galleries[at].looks.groups.get(look) is some(group) {
    prove every other: Look {
      if other.view == look.view and has_look(galleries[at].product, group.first, other) {
        other == look
      }
    }
  }
}

// Shots that fill as many gaps as each other stay in the catalog's order.
pub fn shooting_list(galleries: [Gallery]) -> List<Shot> {
  claim is_shooting_list(result, galleries)

  var shots = List<Shot>()
  for at in 0..galleries.size {
    invariant every shot in shots { shot.gallery < at and is_needed(galleries, shot) }

    // Each gallery adds shots of its own, so none is repeated, and earlier ones keep theirs.
    invariant has_no_repeats(shots) and every earlier in 0..at {
      every look, _ in galleries[earlier].looks.groups {
        if galleries[earlier].has_gaps_in(look) { is_proposed(shots, earlier, look) }
      }
    }

    shots.append(shots_for(galleries, at))
  }

  shots.sort_by(shot => -shot.gaps_filled)
  prove has_no_repeats(shots)
  prove fills_every_gap(shots, galleries)
  shots
}
