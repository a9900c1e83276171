import ./fixtures { close_up, front, picture, sofa }
import ./images { Tags }
import ./looks { looks_of }

fn look_in(image: Image, product: Product = sofa()) -> Look {
  var cache = SaleCache()
  usable_look(image, product, looks_of(product), edit cache)
}

fn linen_close_up() -> Image { close_up("a", "linen") }

fn retagged(change: fn(edit Tags)) -> Image {
  var image = linen_close_up()
  change(edit image.tags)
  image
}

test "a front view is read in the catalog's order, whatever the order of its tags" {
  image = picture("a", "front", [("legs", "oak"), ("fabric", "linen")])
  expect look_in(image) == Look { view: 0, values: [1, 0] }
}

test "a close-up hides the legs, even ones that are no longer offered" {
  legs = each("oak", "steel", "brass")
  expect look_in(retagged(tags => tags.options["legs"] = legs)) == Look { view: 1, values: [1] }
}

test "a front view shows the legs, so they have to be tagged and offered" {
  expect look_in(picture("a", "front", [("fabric", "linen")])) fails :missing_tag("legs")
  on_brass = picture("a", "front", [("fabric", "linen"), ("legs", "brass")])
  expect look_in(on_brass) fails :unoffered_value("legs", "brass")
}

test "even a close-up has to be of this product and revision" {
  expect look_in(retagged(tags => tags.product = "chair")) fails :unknown_product("chair")
  expect look_in(retagged(tags => tags.revision = "A")) fails :other_revision("A", "B")
  expect look_in(retagged(tags => tags.revision = "C")) fails :other_revision("C", "B")
}

test "a missing tag isn't taken to match" {
  expect look_in(retagged(tags => tags.product = none)) fails :missing_tag("product")
  expect look_in(retagged(tags => tags.revision = none)) fails :missing_tag("revision")
  expect look_in(retagged(tags => tags.view = none)) fails :missing_tag("view")
}

test "a view or an option that the catalog doesn't have may show anything" {
  expect look_in(retagged(tags => tags.view = "back")) fails :unknown_view("back")
  piped = retagged(tags => tags.options["piping"] = "red")
  expect look_in(piped) fails :unknown_option("piping")
}

// ## Which flaw is reported

// The sofa's front view also shows the filling here, so two tags can be there and one missing.
fn flaw_in(image: Image) -> Flaw? {
  var product = sofa()
  product.views[0].shows.push(2)
  _ = look_in(image, product) catch flaw { return flaw }
  none
}

test "a missing tag doesn't hide a visible value that isn't offered" {
  expect flaw_in(picture("a", "front", [("legs", "brass")])) == :unoffered_value("legs", "brass")

  var undated = close_up("b", "silk")
  undated.tags.revision = none
  expect flaw_in(undated) == :unoffered_value("fabric", "silk")
}

test "a missing or unknown tag doesn't hide a combination that isn't sold" {
  var image = front("a", "velvet", "steel")
  expect flaw_in(image) == :unsold_combination

  image.tags.options["filling"] = "foam"
  image.tags.options["piping"] = "red"
  expect flaw_in(image) == :unsold_combination
}

test "an image that may show something on sale only needs its tags corrected" {
  expect flaw_in(front("a", "velvet", "oak")) == :missing_tag("filling")
  expect flaw_in(picture("b", "close-up", [("legs", "brass")])) == :missing_tag("fabric")
  expect flaw_in(picture("c", "back", [("legs", "brass")])) == :unknown_view("back")
}

test "as an image's flaws are mended one by one, each is reported in its turn" {
  var image = picture("a", "front", [("piping", "red"), ("legs", "brass"), ("fabric", "silk")])
  image.url = ""
  image.tags.revision = "A"
  expect flaw_in(image) == :other_revision("A", "B")

  image.tags.revision = none
  expect flaw_in(image) == :unoffered_value("fabric", "silk")

  image.tags.options["fabric"] = "velvet"
  expect flaw_in(image) == :unoffered_value("legs", "brass")

  image.tags.options["legs"] = "steel"
  expect flaw_in(image) == :unsold_combination

  image.tags.options["legs"] = "oak"
  expect flaw_in(image) == :missing_tag("revision")

  image.tags.revision = "B"
  expect flaw_in(image) == :missing_tag("filling")

  image.tags.options["filling"] = "foam"
  expect flaw_in(image) == :unknown_option("piping")

  _ = image.tags.options.swap_remove("piping")
  expect flaw_in(image) == :no_url

  image.url = "a.jpg"
  expect flaw_in(image) is none
}
