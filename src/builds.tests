import ./fixtures { close_up, exclusion, front, sofa }
import ./gallery { assign }
import ./product { Product }

// The combination, and the view and the gaps of each picture.
fn summary(chosen: Piece) -> (Combination, List<(Size, Int)>) {
  (chosen.combination, chosen.pictures.map(picture => (picture.look.view, picture.gaps)))
}

test "each build takes all that it can, and only new pictures count toward the next" {
  builds = plan_product([Gallery(sofa())], 0, [], none).builds
  expect builds.map(summary)
    == [([1, 0, 0], [(1, 4), (0, 2)]), ([0, 0, 0], [(0, 2), (1, 2)]), ([1, 1, 0], [(0, 2)])]
  expect builds.map(each => (each.gaps, each.completes)) == [(6, 2), (4, 2), (2, 2)]
}

test "a budget keeps the first builds" {
  budget = each(0..5)
  expect plan_product([Gallery(sofa())], 0, [], budget).builds
    == plan_product([Gallery(sofa())], 0, [], none).builds.first_items(budget)
}

test "a picture that's in the library isn't taken again" {
  gallery = assign([sofa()], [close_up("a", "linen"), front("b", "linen", "oak")]).galleries[0]
  planned = plan_product([gallery], 0, [], none)
  expect planned.builds.map(summary) == [([0, 0, 0], [(0, 2), (1, 2)]), ([1, 1, 0], [(0, 2)])]
  expect planned.complete_now == 2
}

test "nothing is built for optional views, or when nothing is sold" {
  expect plan_product([Gallery(Product { ..sofa(), views: [sofa().views[2]] })], 0, [], none)
    == ProductPlan { samples: [], builds: [], complete_now: 6 }

  withdrawn = Product { ..sofa(), exclusions: [exclusion([(1, 0)]), exclusion([(1, 1)])] }
  expect plan_product([Gallery(withdrawn)], 0, [], none)
    == ProductPlan { samples: [], builds: [], complete_now: 0 }
}

fn sofas(combinations: [Combination]) -> List<Sample> {
  combinations.map(combination => Sample { product: "sofa", combination })
}

test "each sample takes what the earlier ones left, and the builds take the rest" {
  planned = plan_product([Gallery(sofa())], 0, sofas([[1, 1, 1], [1, 1, 0], [1, 0, 1]]), none)
  expect planned.samples.map(used => (used.turn, summary(used.piece)))
    == [(0, ([1, 1, 1], [(1, 4), (0, 2)])), (2, ([1, 0, 1], [(0, 2)]))]
  expect planned.builds.map(summary) == [([0, 0, 0], [(0, 2), (1, 2)])]
  expect planned.complete_now == 0
}

test "a sample that isn't sold, or is of another product, takes nothing" {
  sample = each(sofas([[0, 1, 0]])[0], Sample { product: "chair", combination: [0, 0, 0] })
  expect plan_product([Gallery(sofa())], 0, [sample], none)
    == plan_product([Gallery(sofa())], 0, [], none)
}
