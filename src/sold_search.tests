import ./fixtures { exclusion, sofa }

test "a rule removes just the combinations that meet all of its conditions" {
  expect sold_combinations(sofa())
    == [[0, 0, 0], [0, 0, 1], [1, 0, 0], [1, 0, 1], [1, 1, 0], [1, 1, 1]]
}

fn moves_in(step: Step) -> List<List<(Size, OutlookId)>> {
  step.moves.map(moves => moves.map(move => (move.value, move.next)))
}

test "the outlooks and their moves are those of the example in sold_search.stet" {
  options: List<Option> = [
    Option { name: "fabric", values: ["linen", "velvet", "leather"] },
    Option { name: "legs", values: ["oak", "steel"] },
    Option { name: "layout", values: ["straight", "corner"] },
  ]
  exclusions: List<Exclusion> = [exclusion([(0, 1), (1, 1)]), exclusion([(0, 2), (1, 0), (2, 1)])]
  product = Product { ..sofa(), options, exclusions }
  rules = Rulebook(product)

  fabric = rules.step([rules.first_outlook()], 0)
  expect moves_in(fabric) == [[(0, 0), (1, 1), (2, 2)]]
  expect fabric.outlooks.map(outlook => outlook.watched) == [[], [], [1]]

  legs = rules.step(fabric.outlooks, 1)
  expect moves_in(legs) == [[(0, 0), (1, 0)], [(0, 0)], [(0, 1), (1, 0)]]
  expect moves_in(rules.step(legs.outlooks, 2)) == [[(0, 0), (1, 0)], [(0, 0)]]
  expect sold_combinations(product).size == 9
}

test "a product with no options is sold in one way" {
  stool = Product { ..sofa(), options: [], exclusions: [], views: [] }
  expect sold_combinations(stool) == [[]]
}

test "the rules may leave nothing on sale" {
  withdrawn = Product { ..sofa(), exclusions: [exclusion([(1, 0)]), exclusion([(1, 1)])] }
  expect sold_combinations(withdrawn).is_empty()
}
