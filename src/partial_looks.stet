// Whether anything on sale looks like a picture that's only tagged with some of what it shows.
import ./looks { Look, Looks, has_look, has_only_sold, is_grouped }
import ./product { Combination, Product, is_sold }

// A view, some of the options that it shows, and a value for each of those.
pub data PartialLook { view: Size, options: List<Size>, values: List<Size> }

pub spec fn has_values(combination: [Size], options: [Size], values: [Size]) -> Bool {
  values.size == options.size
    and every at, option in options { combination.get(option) == values[at] }
}

pub spec fn is_sold_with(product: Product, options: [Size], values: [Size]) -> Bool {
  any combination: Combination {
    is_sold(product, combination) and has_values(combination, options, values)
  }
}

// The values that are sold together, for some of the options that a view shows.
pub fn values_on_sale(
  product: Product,
  looks: Looks,
  view: Size,
  options: [Size],
) -> Set<List<Size>> {
  proved require view < product.views.size
  proved require every option in options { product.views[view].shows.has(option) }
  proved require has_only_sold(product, looks.groups)
  proved require every combination: Combination {
    if is_sold(product, combination) { is_grouped(product, looks.groups, view, combination) }
  }

  claim every values: List<Size> { result.has(values) == is_sold_with(product, options, values) }

  var on_sale = Set<List<Size>>()
  for look, group in looks.groups {
    invariant every values in on_sale { is_sold_with(product, options, values) }
    invariant every done, other in looks.groups {
      if done.view == view and not _rest.has(done) {
        any values in on_sale { has_values(other.sample, options, values) }
      }
    }

    if look.view == view { on_sale.add(options.map(option => group.sample[option])) }
  }

  prove every combination: Combination {
    every values: List<Size> {
      if is_sold(product, combination) and has_values(combination, options, values) {
        on_sale.has(values)
      }
    }
  } by {
    sold_values_are_listed(product, looks, view, options, on_sale, combination, values)
  }

  on_sale
}

// A combination has the same visible values as its group's sample.
proof fn sold_values_are_listed(
  product: Product,
  looks: Looks,
  view: Size,
  options: [Size],
  on_sale: Set<List<Size>>,
  combination: [Size],
  values: List<Size>,
) {
  require view < product.views.size, has_only_sold(product, looks.groups)
  require every option in options { product.views[view].shows.has(option) }
  require every look, group in looks.groups {
    if look.view == view {
      any listed in on_sale { has_values(group.sample, options, listed) }
    }
  }

  claim if is_grouped(product, looks.groups, view, combination)
      and has_values(combination, options, values) {
    on_sale.has(values)
  }

  prove every look, group in looks.groups {
    if look.view == view
        and has_look(product, combination, look)
        and has_values(combination, options, values) {
      has_values(group.sample, options, values)
    }
  }
}
