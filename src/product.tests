import ./samples { exclusion, sofa }

test "a rule removes just the combinations that meet all of its conditions" {
  expect sofa().sold_combinations()
    == [[0, 0, 0], [0, 0, 1], [1, 0, 0], [1, 0, 1], [1, 1, 0], [1, 1, 1]]
}

test "a product with no options is sold in one way" {
  stool = Product { ..sofa(), options: [], exclusions: [], views: [] }
  expect stool.sold_combinations() == [[]]
}

test "the rules may leave nothing on sale" {
  withdrawn = Product { ..sofa(), exclusions: [exclusion([(1, 0)]), exclusion([(1, 1)])] }
  expect withdrawn.sold_combinations().is_empty()
}

test "sixty options are no trouble if the rules leave few combinations" {
  options = List.filled_by(60, at => Option { name: "extra {at}", values: ["no", "yes"] })
  exclusions = List.filled_by(60, at => exclusion([(at, 1)]))
  expect Product { ..sofa(), options, exclusions }.sold_combinations().size == 1
}
