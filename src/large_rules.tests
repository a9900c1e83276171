// Products whose rules matter to the time that they take. Each is tried with each option in each
// place, and has to finish within stet's limits on a test.
import ./catalog { Entry, Rule, Selection }
import ./fixtures { numbered }
import ./sold_search { sold_combinations }

// Selects one value for each of these options.
fn choosing(choices: [(Text, Int)]) -> Selection {
  Map.of(choices, ((name, value)) => (name, ["{value}"]))
}

fn only(option: Str, value: Int) -> Selection { choosing([(option, value)]) }

fn if_then(given: Selection, needed: Selection) -> Rule {
  Map.of_pairs([("if", given), ("then", needed)])
}

fn banning(selection: Selection) -> Rule { Map.of_pairs([("never", selection)]) }

fn sold_count(sizes: [(Text, Size)], take rules: List<Rule>) -> Int {
  listed = sizes.map(((name, count)) => numbered(name, count))
  first = each(0..listed.size)
  var options = listed[first..] + listed[..first]
  if each(false, true) { options.reverse() }

  entry = Entry { id: "sofa", revision: "A", options, rules, views: [] }
  sold_combinations(entry.to_product()).size
}

const parts: List<Text> = ["body", "seat", "back", "arms", "pillows", "piping"]

fn sized(names: [Text], count: Size) -> List<(Text, Size)> { names.map(name => (name, count)) }

test "one option decides all of the others" {
  (covers, count) = each((parts[..], Size(30)), (parts[..4], Size(100)))
  rules = List.filled_by(count, at => {
    if_then(only("scheme", at), choosing(covers.map(name => (name, at))))
  })

  expect sold_count(sized(covers, count) + [("scheme", count)], rules) == count
}

test "all of the others have to agree about one option" {
  rules = parts.flat_map(name => {
    List.filled_by(30, at => if_then(only(name, at), only("scheme", at)))
  })

  expect sold_count(sized(parts, 30) + [("scheme", 30)], rules) == 30
}

test "four parts have to come from one collection" {
  covers = parts[..4]
  rules = List.filled_by(100, at => {
    fabrics: List<Text> = ["{2 * at}", "{2 * at + 1}"]
    if_then(only("collection", at), Map.of(covers, name => (name, fabrics)))
  })

  expect sold_count(sized(covers, 200) + [("collection", 100)], rules) == 1600
}

test "one option has no values, or none that's allowed" {
  count = each(0, 3)
  rules = List.filled_by(count, at => banning(only("legs", at)))
  expect sold_count(sized(parts, 30) + [("legs", count)], rules) == 0
}

test "sixty options are no trouble if the rules leave few combinations" {
  extras: List<Text> = List.filled_by(60, at => "extra {at}")
  expect sold_count(sized(extras, 2), extras.map(name => banning(only(name, 1)))) == 1
}

// A rule for each of `count` combinations.
fn discontinued(count: Size, choices_at: fn(Int) -> List<(Text, Int)>) -> List<Rule> {
  List.filled_by(count, at => banning(choosing(choices_at(at))))
}

test "each of many fabrics has a rule of its own, which needs or bans one kind of legs" {
  if each(true, false) {
    rules = List.filled_by(10_000, at => if_then(only("fabric", at), only("legs", at % 4)))
    expect sold_count([("fabric", 10_000), ("legs", 4), ("size", 25)], rules) == 250_000
  } else {
    rules = discontinued(20_000, at => [("fabric", at), ("legs", at % 10)])
    expect sold_count([("fabric", 20_000), ("legs", 10), ("size", 2)], rules) == 360_000
  }
}

test "thousands of combinations are discontinued one by one" {
  rules = discontinued(50_000, at => {
    List.filled_by(parts.size, place => (parts[place], 5 * at / 8.pow(place) % 8))
  })

  expect sold_count(sized(parts, 8), rules) == 8.pow(6) - 50_000
}

test "two large options have to match, with or without other rules that name them all" {
  matching = List.filled_by(600, cloth => if_then(only("fabric", cloth), only("piping", cloth)))
  dropped = each(0, 600)
  rules = discontinued(dropped, at => {
    [("fabric", at), ("piping", at), ("layout", at % 20), ("legs", at / 20 % 15)]
  })

  sizes: List<(Text, Size)> = [("fabric", 600), ("layout", 20), ("legs", 15), ("piping", 600)]
  expect sold_count(sizes, matching + rules) == 180_000 - dropped
}
