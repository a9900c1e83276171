// A product's gallery: the images that can stand for each of its looks.
import ./images { Flaw, Image, is_picture_of, is_tagged_with }
import ./looks { Look, Looks, has_look, has_only_sold, has_true_counts, is_grouped, looks_of }
import ./product { Combination, Product, is_sold }

pub type Gallery {
  pub readonly product: Product,
  pub readonly looks: Looks,
  pub readonly pictures: Map<Look, List<Image>> = Map(),
}
  claim has_only_sold(@product, @looks.groups)
  claim has_true_counts(@product, @looks)
  claim every combination: Combination {
    if is_sold(@product, combination) {
      every view in 0..@product.views.size {
        is_grouped(@product, @looks.groups, view, combination)
      }
    }
  }
  claim every look, assigned in @pictures { @looks.groups.has(look) and assigned.size > 0 }
  claim every look, assigned in @pictures {
    every image in assigned { is_picture_of(image, @product, look) }
  }

// Whatever a shopper chose, a picture that they're shown agrees with it in all that can be seen.
pub proof fn no_shopper_is_misled(gallery: Gallery, chosen: Combination, look: Look, image: Image) {
  require has_look(gallery.product, chosen, look)
  require gallery.pictures.has(look) and gallery.pictures[look].any(each => identical(each, image))
  claim image.tags.product == gallery.product.id and image.tags.revision == gallery.product.revision
  claim image.tags.view == gallery.product.views[look.view].name
  claim every option in gallery.product.views[look.view].shows {
    is_tagged_with(image, gallery.product, option, chosen[option])
  }
}

pub fn Gallery.new(product: Product) -> Gallery {
  claim identical(result.product, product) and result.pictures.is_empty()

  Gallery { product, looks: looks_of(product) }
}

// Fails with a Flaw if the image can't stand for anything that's sold.
pub fn Gallery.add(edit self, image: Image) {
  claim identical(@product, old @product)

  look = image.look(@product)
  if not @looks.groups.has(look) { fail Flaw.unsold_combination }
  @pictures.get_or_insert(look, []).push(image)
}

// A gap is one required view of one sold combination that has no picture.
pub fn Gallery.has_gaps_in(self, look: Look) -> Bool {
  @product.views[look.view].is_required and not @pictures.has(look)
}

pub fn Gallery.gap_count(self) -> Int {
  var count = 0
  for look, group in @looks.groups {
    if @has_gaps_in(look) { count += group.count }
  }

  count
}

pub data Rejection { image: Image, flaw: Flaw }
pub data Assignment { galleries: List<Gallery>, rejections: List<Rejection> }

// Puts each image in its product's gallery, or else among the rejections.
pub fn assign(products: [Product], library: [Image]) -> Assignment {
  claim result.galleries.size == products.size
  claim every at, gallery in result.galleries { identical(gallery.product, products[at]) }

  var positions = Map<Text, Size>()
  for at, each in products { positions[each.id] = at }

  var galleries = products.map(Gallery.new), rejections = List<Rejection>()
  for image in library {
    {
      id = image.tags.product else fail Flaw.missing_tag("product")
      at = positions.get(id) else fail Flaw.unknown_product(id)
      galleries[at].add(image)
    } catch flaw {
      rejections.push(Rejection { image, flaw })
    }
  }

  Assignment { galleries, rejections }
}
