import ./fixtures { close_up, front, sofa }
import ./gallery { assign }

fn summary(shot: Shot) -> (Size, List<Size>, Int) {
  (shot.look.view, shot.look.values, shot.gaps_filled)
}

test "with no images, every sold look of a required view is shot, the most useful first" {
  expect shooting_list([Gallery(sofa())]).map(summary)
    == [(1, [1], 4), (0, [0, 0], 2), (0, [1, 0], 2), (0, [1, 1], 2), (1, [0], 2)]
}

test "a picture of an old revision is taken again, and no other is" {
  var library = [
    close_up("a", "linen"),
    close_up("b", "velvet"),
    front("c", "velvet", "oak"),
    front("d", "linen", "oak"),
    front("e", "linen", "steel"),
  ]
  expect shooting_list(assign([sofa()], library).galleries).is_empty()

  library[4].tags.revision = "A"
  look = Look { view: 0, values: [1, 1] }
  expect shooting_list(assign([sofa()], library).galleries)
    == [Shot { gallery: 0, look, combination: [1, 1, 0], gaps_filled: 2 }]
}

test "the products share one ranking" {
  galleries = [Gallery(sofa()), Gallery(Product { ..sofa(), id: "chair", exclusions: [] })]
  expect shooting_list(galleries).first_items(4).map(shot => (shot.gallery, shot.gaps_filled))
    == [(0, 4), (1, 4), (1, 4), (0, 2)]
}

expect shooting_list([]).is_empty()
