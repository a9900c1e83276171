// Groups a product's combinations by how they look in each view. One picture serves a whole group.
import ./product { Combination, Product, is_sold }

// All that a picture reveals: its view, and a value for each of the options that the view shows.
pub data Look { view: Size, values: List<Size> }

// The sold combinations that share a look: how many there are, and the first of them.
pub data Group { count: Int, sample: Combination }

pub data Looks { sold_count: Size, groups: Map<Look, Group> }

pub spec fn has_look(product: Product, combination: [Size], look: Look) -> Bool {
  view = product.views.get(look.view) else return false
  look.values.size == view.shows.size
    and every at, option in view.shows { combination.get(option) == look.values[at] }
}

// Each group's sample is sold, and has the group's look.
pub spec fn has_only_sold(product: Product, groups: Map<Look, Group>) -> Bool {
  every look, group in groups {
    is_sold(product, group.sample) and has_look(product, group.sample, look)
  }
}

pub spec fn is_grouped(
  product: Product,
  groups: Map<Look, Group>,
  view: Int,
  combination: [Size],
) -> Bool {
  any look, _ in groups { look.view == view and has_look(product, combination, look) }
}

fn look_of(product: Product, view: Size, combination: [Size]) -> Look {
  proved require view < product.views.size and combination.size == product.options.size
  claim result.view == view and has_look(product, combination, result)

  Look { view, values: product.views[view].shows.map(option => combination[option]) }
}

fn add_view(edit groups: Map<Look, Group>, product: Product, view: Size, sold: [Combination]) {
  proved require view < product.views.size and has_only_sold(product, groups)
  proved require every combination in sold { is_sold(product, combination) }
  claim has_only_sold(product, groups)
  claim every look, _ in old groups { groups.has(look) }
  claim every combination in sold { is_grouped(product, groups, view, combination) }

  for combination in sold {
    look = look_of(product, view, combination)
    if edit groups.get(look) is some(group) {
      group.count += 1
    } else {
      groups[look] = Group { count: 1, sample: combination }
    }
  }
}

pub fn looks_of(product: Product) -> Looks {
  claim has_only_sold(product, result.groups)
  claim every combination: Combination {
    if is_sold(product, combination) {
      every view in 0..product.views.size { is_grouped(product, result.groups, view, combination) }
    }
  }

  sold = product.sold_combinations()
  var groups = Map<Look, Group>()
  for view in 0..product.views.size { add_view(edit groups, product, view, sold) }

  Looks { sold_count: sold.size, groups }
}

// The name and the value of each visible option.
pub fn Look.choices(self, product: Product) -> List<(Text, Text)> {
  shows = product.views[@view].shows
  List.filled_by(shows.size, at => product.options[shows[at]].choice(@values[at]))
}
