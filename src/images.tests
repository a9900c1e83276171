import ./fixtures { picture, sofa }

fn linen_close_up() -> Image { picture("a", "close-up", [("fabric", "linen")]) }

fn retagged(change: fn(edit Tags)) -> Image {
  var image = linen_close_up()
  change(edit image.tags)
  image
}

test "a front view is read in the catalog's order, whatever the order of its tags" {
  image = picture("a", "front", [("legs", "oak"), ("fabric", "linen")])
  expect image.look(sofa()) == Look { view: 0, values: [1, 0] }
}

test "a close-up hides the legs, even ones that are no longer offered" {
  legs = each("oak", "steel", "brass")
  expect retagged(tags => tags.options["legs"] = legs).look(sofa()) == Look { view: 1, values: [1] }
}

test "a front view shows the legs, so they have to be tagged and offered" {
  expect picture("a", "front", [("fabric", "linen")]).look(sofa()) fails :missing_tag("legs")
  on_brass = picture("a", "front", [("fabric", "linen"), ("legs", "brass")])
  expect on_brass.look(sofa()) fails :unoffered_value("legs", "brass")
}

test "even a close-up has to be of this product and revision" {
  expect retagged(tags => tags.product = "chair").look(sofa()) fails :unknown_product("chair")
  expect retagged(tags => tags.revision = "A").look(sofa()) fails :other_revision("A", "B")
  expect retagged(tags => tags.revision = "C").look(sofa()) fails :other_revision("C", "B")
}

test "a missing tag isn't taken to match" {
  expect retagged(tags => tags.product = none).look(sofa()) fails :missing_tag("product")
  expect retagged(tags => tags.revision = none).look(sofa()) fails :missing_tag("revision")
  expect retagged(tags => tags.view = none).look(sofa()) fails :missing_tag("view")
}

test "a view or an option that the catalog doesn't have may show anything" {
  expect retagged(tags => tags.view = "back").look(sofa()) fails :unknown_view("back")
  piped = retagged(tags => tags.options["piping"] = "red")
  expect piped.look(sofa()) fails :unknown_option("piping")
}
