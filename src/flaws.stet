// Why an image can't be in a gallery.
import ./images { Image, has_option, is_tagged_with }
import ./product { Combination, Product, is_sold }

// Why an image is in no gallery.
pub type Flaw =
  | missing_tag(Text)
  | unknown_product(Text)
  | other_revision(tagged: Text, current: Text)
  | unknown_view(Text)
  | unknown_option(Text)
  | unoffered_value(option: Text, value: Text)
  | unsold_combination
  | no_url

// False means that the image may only need to be tagged again, or to be given an address.
pub table is_misleading(flaw: Flaw) -> Bool {
  :missing_tag(_)        => false
  :unknown_view(_)       => false
  :unknown_option(_)     => false
  :no_url                => false
  :unknown_product(_)    => true
  :other_revision(_, _)  => true
  :unoffered_value(_, _) => true
  :unsold_combination    => true
}

pub fn Flaw.explanation(self) -> Text {
  match self {
    :missing_tag(name) => "has no {name} tag"
    :unknown_product(id) => "shows {id}, which isn't in the catalog"
    :other_revision(tagged, current) => "shows revision {tagged}, but {current} is on sale"
    :unknown_view(name) => "is tagged with the view {name}, which its product doesn't have"
    :unknown_option(name) => "is tagged with the option {name}, which its product doesn't have"
    :unoffered_value(option, value) => "shows {option}={value}, which isn't offered"
    :unsold_combination => "shows a combination that isn't sold"
    :no_url => "has no url"
  }
}

// ## What a flaw says of an image

pub spec fn is_shown(image: Image, product: Product, option: Int) -> Bool {
  any view in product.views {
    image.tags.view == view.name and view.shows.any(each => each == option)
  }
}

// The combination agrees with each visible option that the image has a tag for.
pub spec fn could_show(image: Image, product: Product, combination: [Size]) -> Bool {
  every at, option in product.options {
    if is_shown(image, product, at) and image.tags.options.has(option.name) {
      combination.get(at) is some(value) and is_tagged_with(image, product, at, value)
    }
  }
}

// Its view is known, and nothing on sale looks like it, whatever its missing tags would say.
pub spec fn shows_nothing_sold(image: Image, product: Product) -> Bool {
  (any view in product.views { image.tags.view == view.name }) and every combination: Combination {
    if is_sold(product, combination) { not could_show(image, product, combination) }
  }
}

// The tags that it has are enough to tell that a shopper can't buy what's in the picture.
pub spec fn would_mislead(image: Image, product: Product) -> Bool {
  image.tags.revision is some(revision) and revision != product.revision
    or shows_nothing_sold(image, product)
}

// What the flaw says about the image is so, if it's taken as a picture of this product.
pub spec fn has_flaw(image: Image, product: Product, flaw: Flaw) -> Bool {
  tags = image.tags
  match flaw {
    :missing_tag(name) => name == "product" and tags.product is none
      or name == "revision" and tags.revision is none
      or name == "view" and tags.view is none
      or not tags.options.has(name) and any at, option in product.options {
        option.name == name and is_shown(image, product, at)
      }
    :unknown_product(id) => tags.product == id and id != product.id
    :other_revision(tagged, current) =>
      tags.revision == tagged and current == product.revision and tagged != current
    :unknown_view(name) => tags.view == name and every view in product.views { view.name != name }
    :unknown_option(name) => tags.options.has(name) and not has_option(product, name)
    :unoffered_value(name, value) => tags.options.get(name) == value
      and any at, option in product.options {
        option.name == name and is_shown(image, product, at) and not option.values.has(value)
      }
    :unsold_combination => shows_nothing_sold(image, product)
    :no_url => image.url == ""
  }
}
