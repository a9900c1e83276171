// A tagged image, and what its tags say that it shows.
import ./looks { Look, is_on_sale }
import ./product { Product }

// People tag the images, so any tag may be missing. `options` has a value by its option's name.
pub data Tags {
  product: Text? = none,
  revision: Text? = none,
  view: Text? = none,
  options: Map<Text, Text> = Map(),
}

// `url` is empty if the image has no address.
pub data Image { id: Text, url: Text, tags: Tags = Tags {} }

pub spec fn has_no_empty_tag(image: Image) -> Bool {
  image.tags.product != ""
    and image.tags.revision != ""
    and image.tags.view != ""
    and every _, value in image.tags.options { value != "" }
}

pub spec fn is_picture_of(image: Image, product: Product, look: Look) -> Bool {
  view = product.views.get(look.view) else return false
  image.tags.product == product.id
    and image.tags.revision == product.revision
    and image.tags.view == view.name
    and look.values.size == view.shows.size
    and every at, value in look.values { is_tagged_with(image, product, view.shows[at], value) }
}

pub spec fn is_tagged_with(image: Image, product: Product, option: Int, value: Int) -> Bool {
  offered = product.options.get(option) else return false
  name = offered.values.get(value) else return false
  image.tags.options.get(offered.name) == name
}

pub spec fn has_option(product: Product, name: Text) -> Bool {
  any option in product.options { option.name == name }
}

// It's a picture of the look, and of nothing else that might be visible.
pub spec fn shows_only(image: Image, product: Product, look: Look) -> Bool {
  is_picture_of(image, product, look)
    and every name, _ in image.tags.options { has_option(product, name) }
}

// The image has an address, and shows a look that something on sale has.
pub spec fn stands_for(image: Image, product: Product, look: Look) -> Bool {
  image.url != "" and shows_only(image, product, look) and is_on_sale(product, look)
}
