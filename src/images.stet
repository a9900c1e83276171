// A tagged image, and what its tags say that it shows.
import ./flaws { Flaw, could_show, has_flaw, is_misleading, is_shown, shows_nothing_sold }
import ./looks { Look }
import ./partial_looks { PartialLook, has_values }
import ./product { Combination, Product, has_unique_names }

// People tag the images, so any tag may be missing. `options` has a value by its option's name.
pub data Tags {
  product: Text? = none,
  revision: Text? = none,
  view: Text? = none,
  options: Map<Text, Text> = Map(),
}

// `url` is empty if the image has no address.
pub data Image { id: Text, url: Text, tags: Tags = Tags {} }

pub spec fn has_no_empty_tag(image: Image) -> Bool {
  image.tags.product != ""
    and image.tags.revision != ""
    and image.tags.view != ""
    and every _, value in image.tags.options { value != "" }
}

pub spec fn is_picture_of(image: Image, product: Product, look: Look) -> Bool {
  view = product.views.get(look.view) else return false
  image.tags.product == product.id
    and image.tags.revision == product.revision
    and image.tags.view == view.name
    and look.values.size == view.shows.size
    and every at, value in look.values { is_tagged_with(image, product, view.shows[at], value) }
}

pub spec fn is_tagged_with(image: Image, product: Product, option: Int, value: Int) -> Bool {
  offered = product.options.get(option) else return false
  name = offered.values.get(value) else return false
  image.tags.options.get(offered.name) == name
}

pub spec fn has_option(product: Product, name: Text) -> Bool {
  any option in product.options { option.name == name }
}

// It's a picture of the look, and of nothing else that might be visible.
pub spec fn shows_only(image: Image, product: Product, look: Look) -> Bool {
  is_picture_of(image, product, look)
    and every name, _ in image.tags.options { has_option(product, name) }
}

fn Image.value_of(self, product: Product, option: Size) -> Size {
  proved require has_unique_names(product)
  claim if fails Flaw(flaw) and is_shown(self, product, option) { has_flaw(self, product, flaw) }
  claim if succeeds { is_tagged_with(self, product, option, result) }
  claim every value: Size {
    if is_tagged_with(self, product, option, value) { succeeds and result == value }
  }

  offered = product.options[option]
  tagged = @tags.options.get(offered.name) else fail Flaw.missing_tag(offered.name)
  offered.values.find(tagged) else fail Flaw.unoffered_value(offered.name, tagged)
}

// Fails with the first Flaw that it finds. The values of options that the view hides don't matter,
// even if they're no longer offered. Whether the look is sold is for the gallery to say.
pub fn Image.look(self, product: Product) -> Look {
  proved require has_unique_names(product)
  claim if fails Flaw(flaw) { has_flaw(self, product, flaw) }
  claim if succeeds { shows_only(self, product, result) }
  claim every look: Look {
    if shows_only(self, product, look) { succeeds and result == look }
  }

  product_id = @tags.product else fail Flaw.missing_tag("product")
  if product_id != product.id { fail Flaw.unknown_product(product_id) }

  revision = @tags.revision else fail Flaw.missing_tag("revision")
  if revision != product.revision { fail Flaw.other_revision(revision, product.revision) }

  view_name = @tags.view else fail Flaw.missing_tag("view")
  view =
    product.views.find_where(each => each.name == view_name) else fail Flaw.unknown_view(view_name)
  values = product.views[view].shows.map(option => @value_of(product, option))

  // An option that the catalog has dropped, such as piping, is in no view's list. It may still be
  // in the picture.
  for name, _ in @tags.options {
    if not product.options.any(option => option.name == name) { fail Flaw.unknown_option(name) }
  }

  Look { view, values }
}

// What the visible options' tags say, skipping any that are missing. It's none if the view isn't
// known, and fails if a value isn't offered.
pub fn Image.partial_look(self, product: Product) -> PartialLook? {
  proved require has_unique_names(product)
  claim if fails Flaw(flaw) {
    has_flaw(self, product, flaw) and is_misleading(flaw) and shows_nothing_sold(self, product)
  }

  claim if succeeds {
    (result is not none) == any view in product.views { @tags.view == view.name }
  }

  claim if succeeds and result is some(partial) {
    partial.view < product.views.size
      and (every option in partial.options { product.views[partial.view].shows.has(option) })
      and every combination: Combination {
        has_values(combination, partial.options, partial.values)
          == could_show(self, product, combination)
      }
  }

  view = try product.views.find_where(each => @tags.view == each.name)
  options =
    product.views[view].shows.filter(option => @tags.options.has(product.options[option].name))
  PartialLook { view, options, values: options.map(option => @value_of(product, option)) }
}
