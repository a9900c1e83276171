import ./fixtures { close_up, front, picture, sofa }

fn gallery_of(library: [Image]) -> Gallery { assign([sofa()], library).galleries[0] }

test "an image closes a gap for each combination that it stands for" {
  library = [close_up("a", "linen"), front("b", "linen", "oak")]
  expect [0, 1, 2].map(count => gallery_of(library[..count]).gap_count()) == [12, 8, 6]
}

test "a second picture of a look is kept, and closes no more gaps" {
  gallery = gallery_of([close_up("a", "linen"), close_up("b", "linen")])
  expect gallery.pictures[Look { view: 1, values: [1] }].map(image => image.id) == ["a", "b"]
  expect gallery.gap_count() == 8
}

test "an optional view is in the gallery, but doesn't stand for a required one" {
  gallery = gallery_of([picture("a", "room", [("fabric", "linen"), ("legs", "oak")])])
  expect gallery.pictures.size == 1 and gallery.gap_count() == 12
}

test "values that are offered, but not together, would mislead" {
  unsold = front("a", "velvet", "steel")
  assignment = assign([sofa()], [unsold])
  expect assignment.rejections == [Rejection { image: unsold, flaw: :unsold_combination }]
  expect assignment.galleries[0].pictures.is_empty()

  // A close-up of that same sofa gives nothing away.
  same_sofa = picture("b", "close-up", [("fabric", "velvet"), ("legs", "steel")])
  expect gallery_of([unsold, same_sofa]).gap_count() == 10
}

test "each image goes to its own product, or is rejected" {
  var library = ["a", "b", "c", "d"].map(id => close_up(id, "linen"))
  library[1].tags.product = "chair"
  library[2].tags.product = "futon"
  library[3].tags.product = none

  assignment = assign([sofa(), Product { ..sofa(), id: "chair" }], library)
  expect assignment.galleries.map(each => each.pictures.values())
    == [[[library[0]]], [[library[1]]]]
  expect assignment.rejections == [
    Rejection { image: library[2], flaw: :unknown_product("futon") },
    Rejection { image: library[3], flaw: :missing_tag("product") },
  ]
}
