// Decides whether an image can be in a gallery, and if not, which of its flaws is reported.
import ./images { Image, has_option, is_tagged_with, stands_for }
import ./looks { Look, Looks, are_looks_of, has_look, sold_look_is_grouped }
import ./partial_looks { PartialLook, SaleCache, has_values }
import ./product { Combination, Product, has_unique_names, is_sold }

// Why an image is in no gallery.
pub type Flaw =
  | missing_tag(Text)
  | unknown_product(Text)
  | other_revision(tagged: Text, current: Text)
  | unknown_view(Text)
  | unknown_option(Text)
  | unoffered_value(option: Text, value: Text)
  | unsold_combination
  | no_url

// False means that the image may only need to be tagged again, or to be given an address.
pub table is_misleading(flaw: Flaw) -> Bool {
  :missing_tag(_)        => false
  :unknown_view(_)       => false
  :unknown_option(_)     => false
  :no_url                => false
  :unknown_product(_)    => true
  :other_revision(_, _)  => true
  :unoffered_value(_, _) => true
  :unsold_combination    => true
}

pub fn Flaw.explanation(self) -> Text {
  match self {
    :missing_tag(name) => "has no {name} tag"
    :unknown_product(id) => "shows {id}, which isn't in the catalog"
    :other_revision(tagged, current) => "shows revision {tagged}, but {current} is on sale"
    :unknown_view(name) => "is tagged with the view {name}, which its product doesn't have"
    :unknown_option(name) => "is tagged with the option {name}, which its product doesn't have"
    :unoffered_value(option, value) => "shows {option}={value}, which isn't offered"
    :unsold_combination => "shows a combination that isn't sold"
    :no_url => "has no url"
  }
}

// Returns the look that the image stands for, or fails with the one flaw that's reported for it.
// The checks are in the order that NOTES.md gives.
pub fn usable_look(image: Image, product: Product, looks: Looks, edit cache: SaleCache) -> Look {
  proved require has_unique_names(product) and are_looks_of(product, looks)
  proved require cache.is_for(product)
  claim cache.is_for(product)
  claim if succeeds {
    stands_for(image, product, result) and looks.groups.has(result)
  }

  claim every look: Look {
    if stands_for(image, product, look) { succeeds and result == look }
  }

  claim if fails Flaw(flaw) { has_flaw(image, product, flaw) }
  claim if fails Flaw(flaw) and image.tags.product == product.id {
    is_misleading(flaw) == would_mislead(image, product)
  }

  tags = image.tags
  id = tags.product else fail Flaw.missing_tag("product")

  // First comes whatever would mislead, as far as the tags that are there can tell.
  if id != product.id { fail Flaw.unknown_product(id) }
  if tags.revision is some(revision) and revision != product.revision {
    fail Flaw.other_revision(revision, product.revision)
  }

  reading = read_visible_tags(image, product)  // This fails for a value that isn't offered.
  match reading {
    :whole(look) => {
      proof sold_look_is_grouped(product, looks, look)
      if not looks.groups.has(look) { fail Flaw.unsold_combination }
    }
    :partial(known, _) => if not known.is_on_sale(product, looks, edit cache) {
      fail Flaw.unsold_combination
    }
    :unknown_view => {}
  }

  // Then comes whatever only needs to be corrected.
  if tags.revision is none { fail Flaw.missing_tag("revision") }
  view_name = tags.view else fail Flaw.missing_tag("view")
  look = match take reading {
    :unknown_view => fail Flaw.unknown_view(view_name)
    :partial(_, untagged) => fail Flaw.missing_tag(product.options[untagged].name)
    :whole(whole) => whole
  }

  // An option that the catalog has dropped, such as piping, is in no view's list. It may still be
  // in the picture.
  for name, _ in tags.options {
    if not product.options.any(option => option.name == name) { fail Flaw.unknown_option(name) }
  }

  if image.url.is_empty() { fail Flaw.no_url }
  look
}

// What the tags of an image's view and visible options say. `untagged` is the first visible option
// that has no tag.
type Reading = whole(Look) | partial(known: PartialLook, untagged: Size) | unknown_view

// The values of options that the view hides don't matter, even if they're no longer offered.
fn read_visible_tags(image: Image, product: Product) -> Reading {
  proved require has_unique_names(product)
  claim if succeeds { is_reading_of(image, product, result) }
  claim if fails Flaw(flaw) {
    has_flaw(image, product, flaw) and is_misleading(flaw) and shows_nothing_sold(image, product)
  }

  view = product.views.find_where(each => image.tags.view == each.name) else return :unknown_view
  shows = product.views[view].shows
  var values = List<Size>(), missing = List<Size>()
  values.reserve(shows.size)
  for done, option in shows {
    invariant missing == shows[..done].filter(each => not has_tag_for(image, product, each))
    invariant are_tagged(
      image,
      product,
      shows[..done].filter(each => has_tag_for(image, product, each)),
      values,
    )

    offered = product.options[option]
    if image.tags.options.get(offered.name) is some(name) {
      values.push(offered.values.find(name) else fail Flaw.unoffered_value(offered.name, name))
    } else {
      missing.push(option)
    }
  }

  untagged = missing.first() else return :whole(Look { view, values })
  options = shows.filter(option => not missing.has(option))
  :partial(PartialLook { view, options, values }, untagged)
}

// ## What a flaw says of an image

spec fn has_tag_for(image: Image, product: Product, option: Int) -> Bool {
  product.options.get(option) is some(offered) and image.tags.options.has(offered.name)
}

spec fn is_shown(image: Image, product: Product, option: Int) -> Bool {
  any view in product.views {
    image.tags.view == view.name and view.shows.any(each => each == option)
  }
}

// The combination agrees with each visible option that the image has a tag for.
spec fn could_show(image: Image, product: Product, combination: [Size]) -> Bool {
  every at, option in product.options {
    if is_shown(image, product, at) and image.tags.options.has(option.name) {
      combination.get(at) is some(value) and is_tagged_with(image, product, at, value)
    }
  }
}

// Its view is known, and nothing on sale looks like it, whatever its missing tags would say.
spec fn shows_nothing_sold(image: Image, product: Product) -> Bool {
  (any view in product.views { image.tags.view == view.name }) and every combination: Combination {
    if is_sold(product, combination) { not could_show(image, product, combination) }
  }
}

// The tags that it has are enough to tell that a shopper can't buy what's in the picture.
pub spec fn would_mislead(image: Image, product: Product) -> Bool {
  image.tags.revision is some(revision) and revision != product.revision
    or shows_nothing_sold(image, product)
}

// What the flaw says about the image is so, if it's taken as a picture of this product.
pub spec fn has_flaw(image: Image, product: Product, flaw: Flaw) -> Bool {
  tags = image.tags
  match flaw {
    :missing_tag(name) => name == "product" and tags.product is none
      or name == "revision" and tags.revision is none
      or name == "view" and tags.view is none
      or not tags.options.has(name) and any at, option in product.options {
        option.name == name and is_shown(image, product, at)
      }
    :unknown_product(id) => tags.product == id and id != product.id
    :other_revision(tagged, current) =>
      tags.revision == tagged and current == product.revision and tagged != current
    :unknown_view(name) => tags.view == name and every view in product.views { view.name != name }
    :unknown_option(name) => tags.options.has(name) and not has_option(product, name)
    :unoffered_value(name, value) => tags.options.get(name) == value
      and any at, option in product.options {
        option.name == name and is_shown(image, product, at) and not option.values.has(value)
      }
    :unsold_combination => shows_nothing_sold(image, product)
    :no_url => image.url == ""
  }
}

spec fn are_tagged(image: Image, product: Product, options: [Size], values: [Size]) -> Bool {
  values.size == options.size
    and every at, option in options { is_tagged_with(image, product, option, values[at]) }
}

spec fn is_reading_of(image: Image, product: Product, reading: Reading) -> Bool {
  match reading {
    :unknown_view => every view in product.views { image.tags.view != view.name }
    :whole(look) => product.views.get(look.view) is some(view)
      and image.tags.view == view.name
      and are_tagged(image, product, view.shows, look.values)
      and every combination: Combination {
        has_look(product, combination, look) == could_show(image, product, combination)
      }
    :partial(known, untagged) => product.views.get(known.view) is some(view)
      and image.tags.view == view.name
      and view.shows.has(untagged)
      and not has_tag_for(image, product, untagged)
      and (every option in known.options { view.shows.has(option) })
      and every combination: Combination {
        has_values(combination, known.options, known.values)
          == could_show(image, product, combination)
      }
  }
}
