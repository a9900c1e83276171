// Whether anything on sale looks like a picture that's only tagged with some of what it shows.
import ./combination_index { CombinationIndex }
import ./looks { Look, Looks, are_looks_of, has_look }
import ./product { Combination, Product, is_sold }

// A view, some of the options that it shows, and a value for each of those.
pub data PartialLook { view: Size, options: List<Size>, values: List<Size> }

pub spec fn has_values(combination: [Size], options: [Size], values: [Size]) -> Bool {
  values.size == options.size
    and every at, option in options { combination.get(option) == values[at] }
}

pub spec fn is_sold_with(product: Product, options: [Size], values: [Size]) -> Bool {
  any combination: Combination {
    is_sold(product, combination) and has_values(combination, options, values)
  }
}

// What has been worked out so far about one product's partial looks.
pub type SaleCache {
  // A view is only indexed once one of its images turns out to lack a tag.
  indexes: Map<Size, CombinationIndex> = Map(),

  // Whether each is on sale, since thousands of images may have the same few tags.
  answers: Map<PartialLook, Bool> = Map(),
}

pub fn SaleCache.new() -> SaleCache { SaleCache {} }

pub spec fn SaleCache.is_for(self, product: Product) -> Bool {
  (every view, index in @indexes { is_index_of(product, view, index) })
    and every partial, answer in @answers {
      answer == is_sold_with(product, partial.options, partial.values)
    }
}

// Whether anything that's sold has these values.
pub fn PartialLook.is_on_sale(self, product: Product, looks: Looks, edit cache: SaleCache) -> Bool {
  proved require @view < product.views.size and are_looks_of(product, looks)
  proved require every option in @options { product.views[@view].shows.has(option) }
  proved require cache.is_for(product)
  claim cache.is_for(product)
  claim result == is_sold_with(product, @options, @values)

  if cache.answers.get(self) is some(known) { return known }
  if not cache.indexes.has(@view) { cache.indexes[@view] = index_view(product, looks, @view) }

  answer = cache.indexes[@view].finds(@options, @values)
  cache.answers[self] = answer
  answer
}

// It tells which values are sold together, for any of the options that the view shows.
spec fn is_index_of(product: Product, view: Size, index: CombinationIndex) -> Bool {
  view < product.views.size and every options: List<Size> {
    every values: List<Size> {
      if every option in options { product.views[view].shows.has(option) } {
        index.matches(options, values) == is_sold_with(product, options, values)
      }
    }
  }
}

// A combination has the same visible values as the first of its group, so only those are indexed.
fn index_view(product: Product, looks: Looks, view: Size) -> CombinationIndex {
  proved require view < product.views.size and are_looks_of(product, looks)
  claim is_index_of(product, view, result)

  var firsts = List<[Size]>()
  for look, group in looks.groups {
    invariant every done, _ in looks.groups {
      if done.view == view and not _rest.has(done) {
        any first in firsts { has_look(product, first, done) }
      }
    }

    if look.view == view { firsts.push(group.first) }
  }

  prove every options: List<Size> {
    every values: List<Size> {
      if every option in options { product.views[view].shows.has(option) } {
        (any first in firsts { has_values(first, options, values) })
          == is_sold_with(product, options, values)
      }
    }
  } by {
    firsts_stand_for_all(product, view, firsts, options, values)
  }

  CombinationIndex(firsts, product.options.size)
}

proof fn firsts_stand_for_all(
  product: Product,
  view: Size,
  firsts: [[Size]],
  options: [Size],
  values: [Size],
) {
  require view < product.views.size, product.options.size <= Size.max_items()
  require every first in firsts { is_sold(product, first) }
  require every combination: Combination {
    if is_sold(product, combination) {
      any first in firsts {
        every option in product.views[view].shows { first.get(option) == combination.get(option) }
      }
    }
  }

  claim if every option in options { product.views[view].shows.has(option) } {
    (any first in firsts { has_values(first, options, values) })
      == is_sold_with(product, options, values)
  }
}
