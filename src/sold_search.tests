import ./fixtures { exclusion, sofa }
import ./product { Condition }

test "a rule removes just the combinations that meet all of its conditions" {
  expect sold_combinations(sofa())
    == [[0, 0, 0], [0, 0, 1], [1, 0, 0], [1, 0, 1], [1, 1, 0], [1, 1, 1]]
}

fn moves_in(step: Step) -> List<List<(Size, OutlookId)>> {
  step.moves.map(moves => moves.map(move => (move.value, move.next)))
}

test "the outlooks and their moves are those of the example in sold_search.stet" {
  options: List<Option> = [
    Option { name: "fabric", values: ["linen", "velvet", "leather"] },
    Option { name: "legs", values: ["oak", "steel"] },
    Option { name: "layout", values: ["straight", "corner"] },
  ]
  exclusions: List<Exclusion> = [exclusion([(0, 1), (1, 1)]), exclusion([(0, 2), (1, 0), (2, 1)])]
  product = Product { ..sofa(), options, exclusions }
  rules = Rulebook(product)

  fabric = rules.step([rules.first_outlook()], 0)
  expect moves_in(fabric) == [[(0, 0), (1, 1), (2, 2)]]
  expect fabric.outlooks.map(outlook => outlook.watched) == [[], [], [1]]

  legs = rules.step(fabric.outlooks, 1)
  expect moves_in(legs) == [[(0, 0), (1, 0)], [(0, 0)], [(0, 1), (1, 0)]]
  expect moves_in(rules.step(legs.outlooks, 2)) == [[(0, 0), (1, 0)], [(0, 0)]]
  expect sold_combinations(product).size == 9
}

test "a product with no options is sold in one way" {
  stool = Product { ..sofa(), options: [], exclusions: [], views: [] }
  expect sold_combinations(stool) == [[]]
}

test "the rules may leave nothing on sale" {
  withdrawn = Product { ..sofa(), exclusions: [exclusion([(1, 0)]), exclusion([(1, 1)])] }
  expect sold_combinations(withdrawn).is_empty()
}

test "sixty options are no trouble if the rules leave few combinations" {
  options = List.filled_by(60, at => Option { name: "extra {at}", values: ["no", "yes"] })
  exclusions = List.filled_by(60, at => exclusion([(at, 1)]))
  expect sold_combinations(Product { ..sofa(), options, exclusions }).size == 1
}

fn numbered(name: Str, count: Size) -> Option {
  Option { name, values: List.filled_by(count, at => "{name} {at}") }
}

test "a scheme that decides four fabrics is no trouble when it's listed last" {
  options = ["body", "seat", "back", "pillows", "scheme"].map(name => numbered(name, 100))
  var exclusions = List<Exclusion>()
  for scheme in 0..100 {
    others = Set.of(List.filled_by(100, at => Size(at)).filter(fabric => fabric != scheme))
    for part in 0..4 {
      conditions: List<Condition> = [
        Condition { option: 4, values: Set.of([Size(scheme)]) },
        Condition { option: part, values: others },
      ]
      exclusions.push(Exclusion { conditions })
    }
  }

  expect sold_combinations(Product { ..sofa(), options, exclusions }).size == 100
}

test "a rule for each fabric isn't tried on every combination" {
  options: List<Option> = [numbered("fabric", 20_000), numbered("legs", 10), numbered("size", 2)]
  exclusions = List.filled_by(20_000, fabric => exclusion([(0, fabric), (1, fabric % 10)]))
  expect sold_combinations(Product { ..sofa(), options, exclusions }).size == 360_000
}
