import ./fixtures { close_up, front, picture, sofa }

test "an image closes a gap for each combination that it stands for" {
  var gallery = Gallery(sofa())
  expect gallery.gap_count() == 12

  gallery.add(close_up("a", "linen"))
  expect gallery.gap_count() == 8

  gallery.add(front("b", "linen", "oak"))
  expect gallery.gap_count() == 6
}

test "a second picture of a look is kept, and closes no more gaps" {
  var gallery = Gallery(sofa())
  gallery.add(close_up("a", "linen"))
  gallery.add(close_up("b", "linen"))
  expect gallery.pictures[Look { view: 1, values: [1] }].map(image => image.id) == ["a", "b"]
  expect gallery.gap_count() == 8
}

test "an optional view is in the gallery, but doesn't stand for a required one" {
  var gallery = Gallery(sofa())
  gallery.add(picture("a", "room", [("fabric", "linen"), ("legs", "oak")]))
  expect gallery.pictures.size == 1 and gallery.gap_count() == 12
}

test "values that are offered, but not together, would mislead" {
  var gallery = Gallery(sofa())
  expect gallery.add(front("a", "velvet", "steel")) fails :unsold_combination
  expect gallery.pictures.is_empty()

  // A close-up of that same sofa gives nothing away.
  gallery.add(picture("b", "close-up", [("fabric", "velvet"), ("legs", "steel")]))
  expect gallery.gap_count() == 10
}

test "each image goes to its own product, or is rejected" {
  var library = ["a", "b", "c", "d"].map(id => close_up(id, "linen"))
  library[1].tags.product = "chair"
  library[2].tags.product = "futon"
  library[3].tags.product = none

  assignment = assign([sofa(), Product { ..sofa(), id: "chair" }], library)
  expect assignment.galleries.map(each => each.pictures.values())
    == [[[library[0]]], [[library[1]]]]
  expect assignment.rejections == [
    Rejection { image: library[2], flaw: :unknown_product("futon") },
    Rejection { image: library[3], flaw: :missing_tag("product") },
  ]
}

// The sofa's front view also shows the filling here, so two tags can be there and one missing.
fn flaw_in(image: Image) -> Flaw {
  var product = sofa()
  product.views[0].shows.push(2)
  assign([product], [image]).rejections[0].flaw
}

test "a missing tag doesn't hide a visible value that isn't offered" {
  expect flaw_in(picture("a", "front", [("legs", "brass")])) == :unoffered_value("legs", "brass")

  var undated = close_up("b", "silk")
  undated.tags.revision = none
  expect flaw_in(undated) == :unoffered_value("fabric", "silk")
}

test "a missing or unknown tag doesn't hide a combination that isn't sold" {
  var image = front("a", "velvet", "steel")
  expect flaw_in(image) == :unsold_combination

  image.tags.options["filling"] = "foam"
  image.tags.options["piping"] = "red"
  expect flaw_in(image) == :unsold_combination
}

test "an image that may show something on sale only needs its tags corrected" {
  expect flaw_in(front("a", "velvet", "oak")) == :missing_tag("filling")
  expect flaw_in(picture("b", "close-up", [("legs", "brass")])) == :missing_tag("fabric")
  expect flaw_in(picture("c", "back", [("legs", "brass")])) == :unknown_view("back")
}

test "a whole library that lacks one tag isn't compared with each look in turn" {
  var product = sofa()
  product.options[0].values = List.filled_by(200, at => "fabric {at}")
  product.options[1].values = List.filled_by(200, at => "legs {at}")
  library = List.filled(40_000, picture("a", "front", [("fabric", "fabric 199")]))
  rejections = assign([product], library).rejections
  expect rejections.count(each => each.flaw is :missing_tag("legs")) == library.size
}
