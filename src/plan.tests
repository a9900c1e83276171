import ./samples { sofa }

fn sofa_and_chair() -> List<Gallery> {
  [Gallery(sofa()), Gallery(Product { ..sofa(), id: "chair", exclusions: [] })]
}

test "the products share one ranking, and ties go to the earlier" {
  plan = plan_shoot(sofa_and_chair(), none)
  expect plan.builds.map(build => (build.gallery, build.gaps))
    == [(0, 6), (1, 6), (1, 6), (0, 4), (0, 2), (1, 2), (1, 2)]
  expect plan.left == Tally { pictures: 0, gaps: 0 }
  expect plan.complete == Complete { now: 0, after: 14, of: 14 }
}

test "the products share one budget" {
  plan = plan_shoot(sofa_and_chair(), 2)
  expect plan.builds.map(build => build.gallery) == [0, 1]
  expect plan.left == Tally { pictures: 7, gaps: 16 }
  expect plan.complete == Complete { now: 0, after: 4, of: 14 }
}

expect plan_shoot([], none).builds.is_empty()
