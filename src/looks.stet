// Groups a product's combinations by how they look in each view. One picture serves a whole group.
import ./product { Combination, Product, is_sold, lists_all_sold }
import ./sold_search { sold_combinations }

// All that a picture reveals: its view, and a value for each of the options that the view shows.
pub data Look { view: Size, values: List<Size> }

// The sold combinations that share a look: how many there are, and the first of them.
pub data Group { count: Int, first: Combination }

// `sold` is what was counted. It takes no memory, since only claims can read it.
pub data Looks { sold: ProofOnly<List<Combination>>, sold_count: Size, groups: Map<Look, Group> }

pub spec fn has_look(product: Product, combination: [Size], look: Look) -> Bool {
  view = product.views.get(look.view) else return false
  look.values.size == view.shows.size
    and every at, option in view.shows { combination.get(option) == look.values[at] }
}

pub spec fn is_on_sale(product: Product, look: Look) -> Bool {
  any combination: Combination {
    is_sold(product, combination) and has_look(product, combination, look)
  }
}

// Each group's first combination is sold, and has the group's look.
pub spec fn has_only_sold(product: Product, groups: Map<Look, Group>) -> Bool {
  every look, group in groups {
    is_sold(product, group.first) and has_look(product, group.first, look)
  }
}

pub spec fn is_grouped(
  product: Product,
  groups: Map<Look, Group>,
  view: Int,
  combination: [Size],
) -> Bool {
  any look, _ in groups { look.view == view and has_look(product, combination, look) }
}

// There's a group for each look that's on sale, and for no other.
pub spec fn are_looks_of(product: Product, looks: Looks) -> Bool {
  has_only_sold(product, looks.groups) and every combination: Combination {
    if is_sold(product, combination) {
      every view in 0..product.views.size { is_grouped(product, looks.groups, view, combination) }
    }
  }
}

pub proof fn sold_look_is_grouped(product: Product, looks: Looks, look: Look) {
  require are_looks_of(product, looks)
  claim every combination: Combination {
    if is_sold(product, combination) and has_look(product, combination, look) {
      looks.groups.has(look)
    }
  }
}

pub spec fn count_with_look(product: Product, combinations: [Combination], look: Look) -> Int {
  combinations.count(combination => has_look(product, combination, look))
}

pub spec fn has_true_counts(product: Product, looks: Looks) -> Bool {
  lists_all_sold(product, looks.sold)
    and looks.sold_count == looks.sold.size
    and every look, group in looks.groups {
      group.count == count_with_look(product, looks.sold, look)
    }
}

pub fn look_of(product: Product, view: Size, combination: [Size]) -> Look {
  proved require view < product.views.size and combination.size == product.options.size
  claim result.view == view and has_look(product, combination, result)
  claim every other: Look {
    if other.view == view and has_look(product, combination, other) { other == result }
  }

  Look { view, values: product.views[view].shows.map(option => combination[option]) }
}

fn add_view(edit groups: Map<Look, Group>, product: Product, view: Size, sold: [Combination]) {
  proved require view < product.views.size and has_only_sold(product, groups)
  proved require every combination in sold { is_sold(product, combination) }
  proved require every look, group in groups {
    look.view < view and group.count == count_with_look(product, sold, look)
  }

  claim every look, group in groups {
    look.view <= view and group.count == count_with_look(product, sold, look)
  }

  claim has_only_sold(product, groups)
  claim every look, _ in old groups { groups.has(look) }
  claim every combination in sold { is_grouped(product, groups, view, combination) }

  for at, combination in sold {
    invariant every look, group in groups {
      look.view <= view
        and group.count
          == count_with_look(product, if look.view == view { sold[..at] } else { sold }, look)
    }

    invariant every look: Look {
      if look.view == view and not groups.has(look) {
        count_with_look(product, sold[..at], look) == 0
      }
    }

    look = look_of(product, view, combination)
    if edit groups.get(look) is some(group) {
      group.count += 1
    } else {
      groups[look] = Group { count: 1, first: combination }
    }
  }
}

pub fn looks_of(product: Product) -> Looks {
  claim are_looks_of(product, result) and has_true_counts(product, result)

  sold = sold_combinations(product)
  var groups = Map<Look, Group>()
  for view in 0..product.views.size { add_view(edit groups, product, view, sold) }

  Looks { sold: proof_only(sold), sold_count: sold.size, groups }
}

// The name and the value of each visible option.
pub fn Look.choices(self, product: Product) -> List<(Text, Text)> {
  shows = product.views[@view].shows
  List.filled_by(shows.size, at => product.options[shows[at]].choice(@values[at]))
}
