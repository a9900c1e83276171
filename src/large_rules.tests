// Products whose rules matter to the time that they take. Each is tried with each option in each
// place, and has to finish within stet's limits on a test.
import ./catalog { Entry, Rule, Selection }
import ./product { Option }
import ./sold_search { sold_combinations }

fn numbers(count: Size) -> List<Text> { List.filled_by(count, at => "{at}") }

fn only(option: Str, value: Str) -> Selection { Map.of_pairs([(option, [value])]) }

fn if_then(given: Selection, needed: Selection) -> Rule {
  Map.of_pairs([("if", given), ("then", needed)])
}

fn banning(selection: Selection) -> Rule { Map.of_pairs([("never", selection)]) }

fn sold_count(sizes: [(Text, Size)], take rules: List<Rule>) -> Int {
  listed = sizes.map(((name, count)) => Option { name, values: numbers(count) })
  first = each(0..listed.size)
  var options = listed[first..] + listed[..first]
  if each(false, true) { options.reverse() }

  entry = Entry { id: "sofa", revision: "A", options, rules, views: [] }
  sold_combinations(entry.to_product()).size
}

const parts: List<Text> = ["body", "seat", "back", "arms", "pillows", "piping"]

fn parts_and(option: Str, count: Size) -> List<(Text, Size)> {
  parts.map(name => (name, Size(30))) + [(option, count)]
}

test "one option decides all of the others" {
  rules =
    numbers(30).map(value => if_then(only("scheme", value), Map.of(parts, name => (name, [value]))))
  expect sold_count(parts_and("scheme", 30), rules) == 30
}

test "all of the others have to agree about one option" {
  rules = parts.flat_map(
    name => numbers(30).map(value => if_then(only(name, value), only("scheme", value)))
  )
  expect sold_count(parts_and("scheme", 30), rules) == 30
}

test "four parts have to come from one collection" {
  covers = parts[..4]
  rules = List.filled_by(100, at => {
    fabrics: List<Text> = ["{2 * at}", "{2 * at + 1}"]
    if_then(only("collection", "{at}"), Map.of(covers, name => (name, fabrics)))
  })

  expect sold_count(covers.map(name => (name, Size(200))) + [("collection", 100)], rules) == 1600
}

test "one option has no values, or none that's allowed" {
  count = each(0, 3)
  rules = numbers(count).map(value => banning(only("legs", value)))
  expect sold_count(parts_and("legs", count), rules) == 0
}

test "each of many fabrics has a rule of its own" {
  rules = List.filled_by(10_000, at => if_then(only("fabric", "{at}"), only("legs", "{at % 4}")))
  expect sold_count([("fabric", 10_000), ("legs", 4), ("size", 25)], rules) == 250_000
}

// A rule for each of `count` combinations.
fn discontinued(count: Size, choices_at: fn(Int) -> List<(Text, Int)>) -> List<Rule> {
  List.filled_by(count, at => {
    banning(Map.of(choices_at(at), ((name, value)) => (name, ["{value}"])))
  })
}

test "thousands of combinations are discontinued one by one" {
  rules = discontinued(50_000, at => {
    List.filled_by(parts.size, place => (parts[place], 5 * at / 8.pow(place) % 8))
  })

  expect sold_count(parts.map(name => (name, Size(8))), rules) == 8.pow(6) - 50_000
}

test "two large options have to match, with or without other rules that name them all" {
  matching = numbers(600).map(cloth => if_then(only("fabric", cloth), only("piping", cloth)))
  dropped = each(0, 600)
  rules = discontinued(dropped, at => {
    [("fabric", at), ("piping", at), ("layout", at % 20), ("legs", at / 20 % 15)]
  })

  sizes: List<(Text, Size)> = [("fabric", 600), ("layout", 20), ("legs", 15), ("piping", 600)]
  expect sold_count(sizes, matching + rules) == 180_000 - dropped
}
