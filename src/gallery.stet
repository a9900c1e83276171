// A product's gallery: the images that can stand for each of its looks.
part gallery_lemmas

import ./flaws { Flaw, has_flaw, is_misleading, usable_look, would_mislead }
import ./images { Image, is_picture_of, stands_for }
import ./looks { Look, Looks, are_looks_of, has_true_counts, looks_of }
import ./partial_looks { SaleCache }
import ./product { Product, has_unique_names }

pub type Gallery {
  pub readonly product: Product,
  pub readonly looks: Looks,
  pub readonly pictures: Map<Look, List<Image>> = Map(),
}
  claim has_unique_names(@product)
  claim are_looks_of(@product, @looks)
  claim has_true_counts(@product, @looks)
  claim every look, assigned in @pictures { @looks.groups.has(look) and assigned.size > 0 }
  claim every look, assigned in @pictures {
    every image in assigned { is_picture_of(image, @product, look) }
  }
  claim every _, assigned in @pictures {
    every image in assigned { image.url != "" }
  }

pub spec fn Gallery.pictures_of(self, look: Look) -> [Image] { @pictures.get(look) else [] }

pub spec fn is_usable(image: Image, products: [Product]) -> Bool {
  any product in products {
    any look: Look { stands_for(image, product, look) }
  }
}

// The image has been added under any look that it stands for, and nothing else has changed.
pub spec fn is_updated(before: Gallery, after: Gallery, image: Image) -> Bool {
  identical(after.product, before.product) and every look: Look {
    identical(
      after.pictures_of(look),
      before.pictures_of(look) + if stands_for(image, before.product, look) { [image] } else { [] },
    )
  }
}

pub fn Gallery.new(product: Product) -> Gallery {
  proved require has_unique_names(product)
  claim identical(result.product, product) and result.pictures.is_empty()

  Gallery { product, looks: looks_of(product) }
}

fn Gallery.add(edit self, look: Look, image: Image) {
  proved require @looks.groups.has(look)
  proved require every other: Look { stands_for(image, @product, other) == (other == look) }
  claim is_updated(old self, self, image)

  @pictures.get_or_insert(look, []).push(image)
}

// A gap is one required view of one sold combination that has no picture.
pub fn Gallery.has_gaps_in(self, look: Look) -> Bool {
  @product.views[look.view].is_required and not @pictures.has(look)
}

// The picture is on the shooting list.
pub spec fn is_missing(gallery: Gallery, look: Look) -> Bool {
  gallery.looks.groups.has(look)
    and gallery.product.views.get(look.view) is some(view)
    and view.is_required
    and not gallery.pictures.has(look)
}

pub fn Gallery.missing_count(self) -> Int {
  claim result == @looks.groups.keys().count(look => is_missing(self, look))

  @looks.groups.count((look, _) => @has_gaps_in(look))
}

pub fn Gallery.gap_count(self) -> Int {
  var count = 0
  for look, group in @looks.groups {
    if @has_gaps_in(look) { count += group.count }
  }

  count
}

pub data Rejection { image: Image, flaw: Flaw }
pub data Assignment { galleries: List<Gallery>, rejections: List<Rejection> }

// Each product has a gallery, which has every image that stands for one of its looks, in the
// library's order, and no other.
pub spec fn are_galleries_of(galleries: [Gallery], products: [Product], library: [Image]) -> Bool {
  galleries.size == products.size and every at, gallery in galleries {
    identical(gallery.product, products[at]) and every look: Look {
      identical(
        gallery.pictures_of(look),
        library.filter(image => stands_for(image, products[at], look)),
      )
    }
  }
}

pub spec fn is_unambiguous(products: [Product]) -> Bool {
  products.all_distinct(product => product.id)
    and every product in products { has_unique_names(product) }
}

// The flaw is true of the image, and of the product that it's tagged with. It counts as
// misleading exactly when the image would mislead.
pub spec fn is_true_reason(flaw: Flaw, image: Image, products: [Product]) -> Bool {
  id = image.tags.product else return flaw is :missing_tag("product")
  if every product in products { product.id != id } {
    return flaw is :unknown_product(named) and named == id
  }

  any product in products {
    product.id == id
      and has_flaw(image, product, flaw)
      and is_misleading(flaw) == would_mislead(image, product)
  }
}

// They're just the images that stand for nothing, in the library's order, each with a true reason.
pub spec fn are_rejections_of(
  rejections: [Rejection],
  products: [Product],
  library: [Image],
) -> Bool {
  identical(
    rejections.map(rejection => rejection.image),
    library.filter(image => not is_usable(image, products)),
  ) and every rejection in rejections { is_true_reason(rejection.flaw, rejection.image, products) }
}

spec fn are_caches_for(caches: [SaleCache], galleries: [Gallery]) -> Bool {
  caches.size == galleries.size
    and every at, cache in caches { cache.is_for(galleries[at].product) }
}

// Adds the image to its product's gallery, or fails with its Flaw.
fn place(
  edit galleries: List<Gallery>,
  edit caches: List<SaleCache>,
  positions: Map<Text, Size>,
  image: Image,
) {
  proved require every at, gallery in galleries { positions.get(gallery.product.id) == at }
  proved require every id, at in positions {
    at < galleries.size and galleries[at].product.id == id
  }

  proved require are_caches_for(caches, galleries)
  claim galleries.size == old galleries.size and are_caches_for(caches, galleries)
  claim if fails Flaw(flaw) {
    is_true_reason(flaw, image, (old galleries).map(gallery => gallery.product))
  }

  claim succeeds == any gallery in old galleries {
    any look: Look { stands_for(image, gallery.product, look) }
  }

  claim every at, gallery in galleries { is_updated(old galleries[at], gallery, image) }

  id = image.tags.product else fail Flaw.missing_tag("product")
  at = positions.get(id) else fail Flaw.unknown_product(id)
  look = usable_look(image, galleries[at].product, galleries[at].looks, edit caches[at])
  galleries[at].add(look, image)
}

// Puts each image in its product's gallery, or else among the rejections.
pub fn assign(products: [Product], library: [Image]) -> Assignment {
  proved require is_unambiguous(products)
  claim are_galleries_of(result.galleries, products, library)
  claim are_rejections_of(result.rejections, products, library)

  var positions = Map<Text, Size>()
  for at, each in products {
    invariant every earlier in 0..at { positions.get(products[earlier].id) == earlier }
    invariant every id, position in positions { position < at and products[position].id == id }

    positions[each.id] = at
  }

  var galleries = products.map(each => Gallery(each)), rejections = List<Rejection>()
  var caches = products.map(_ => SaleCache())
  for done, image in library {
    invariant are_caches_for(caches, galleries)
    invariant are_galleries_of(galleries, products, library[..done])
    invariant identical(
      rejections.map(rejection => rejection.image),
      library[..done].filter(each => not is_usable(each, products)),
    )

    spec before = galleries
    prove identical(before.map(gallery => gallery.product), products)
    place(edit galleries, edit caches, positions, image) catch flaw {
      rejections.push(Rejection { image, flaw })
    }

    proof one_more_image(before, galleries, products, library, done)
  }

  Assignment { galleries, rejections }
}

// No image is lost, and none is both shown and rejected.
pub proof fn is_shown_or_rejected(
  assignment: Assignment,
  products: [Product],
  library: [Image],
  image: Image,
) {
  require are_galleries_of(assignment.galleries, products, library)
  require are_rejections_of(assignment.rejections, products, library)
  require library.any(each => identical(each, image))

  spec is_shown = any gallery in assignment.galleries {
    any look: Look {
      gallery.pictures_of(look).any(each => identical(each, image))
    }
  }

  claim is_shown != assignment.rejections.any(rejection => identical(rejection.image, image))
}
