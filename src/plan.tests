import ./fixtures { sofa }

fn sofa_and_chair() -> List<Gallery> {
  [Gallery(sofa()), Gallery(Product { ..sofa(), id: "chair", exclusions: [] })]
}

test "the products share one ranking, and ties go to the earlier" {
  plan = plan_shoot(sofa_and_chair(), [], none)
  expect plan.builds.map(build => (build.gallery, build.gaps))
    == [(0, 6), (1, 6), (1, 6), (0, 4), (0, 2), (1, 2), (1, 2)]
  expect plan.left == Tally { pictures: 0, gaps: 0 }
  expect plan.complete == Complete { now: 0, after: 14, of: 14 }
}

test "the products share one budget" {
  plan = plan_shoot(sofa_and_chair(), [], 2)
  expect plan.builds.map(build => build.gallery) == [0, 1]
  expect plan.left == Tally { pictures: 7, gaps: 16 }
  expect plan.complete == Complete { now: 0, after: 4, of: 14 }
}

test "samples keep their order across products, and use none of the budget" {
  showroom = [
    Sample { product: "chair", combination: [0, 1, 0] },
    Sample { product: "sofa", combination: [0, 0, 1] },
    Sample { product: "chair", combination: [1, 1, 0] },
  ]
  plan = plan_shoot(sofa_and_chair(), showroom, 1)
  expect plan.samples.map(used => (used.piece.gallery, used.piece.gaps)) == [(1, 6), (0, 4), (1, 6)]
  expect plan.builds.map(build => (build.gallery, build.gaps)) == [(0, 6)]
  expect plan.left == Tally { pictures: 3, gaps: 6 }
  expect plan.complete == Complete { now: 0, after: 8, of: 14 }
}

expect plan_shoot([], [], none).builds.is_empty()
