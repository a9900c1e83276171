import ./fixtures { exclusion, sofa }
import ./product { Condition }

test "a rule removes just the combinations that meet all of its conditions" {
  expect sold_combinations(sofa())
    == [[0, 0, 0], [0, 0, 1], [1, 0, 0], [1, 0, 1], [1, 1, 0], [1, 1, 1]]
}

test "a product with no options is sold in one way" {
  stool = Product { ..sofa(), options: [], exclusions: [], views: [] }
  expect sold_combinations(stool) == [[]]
}

test "the rules may leave nothing on sale" {
  withdrawn = Product { ..sofa(), exclusions: [exclusion([(1, 0)]), exclusion([(1, 1)])] }
  expect sold_combinations(withdrawn).is_empty()
}

test "sixty options are no trouble if the rules leave few combinations" {
  options = List.filled_by(60, at => Option { name: "extra {at}", values: ["no", "yes"] })
  exclusions = List.filled_by(60, at => exclusion([(at, 1)]))
  expect sold_combinations(Product { ..sofa(), options, exclusions }).size == 1
}

fn numbered(name: Str, count: Size) -> Option {
  Option { name, values: List.filled_by(count, at => "{name} {at}") }
}

test "a scheme that decides four fabrics is no trouble when it's listed last" {
  options = ["body", "seat", "back", "pillows", "scheme"].map(name => numbered(name, 100))
  var exclusions = List<Exclusion>()
  for scheme in 0..100 {
    others = Set.of(List.filled_by(100, at => Size(at)).filter(fabric => fabric != scheme))
    for part in 0..4 {
      conditions: List<Condition> = [
        Condition { option: 4, values: Set.of([Size(scheme)]) },
        Condition { option: part, values: others },
      ]
      exclusions.push(Exclusion { conditions })
    }
  }

  expect sold_combinations(Product { ..sofa(), options, exclusions }).size == 100
}

test "a rule for each fabric isn't tried on every combination" {
  options: List<Option> = [numbered("fabric", 20_000), numbered("legs", 10), numbered("size", 2)]
  exclusions = List.filled_by(20_000, fabric => exclusion([(0, fabric), (1, fabric % 10)]))
  expect sold_combinations(Product { ..sofa(), options, exclusions }).size == 360_000
}
