import ./fixtures { sofa }

fn described(id: Str, choices: [(Text, Text)]) -> Description {
  Description { id, choices: Map.of_pairs(choices) }
}

test "the id ends at the first colon, and a name at its first =" {
  expect Description.read("sofa:legs=oak,fabric=linen")
    == described("sofa", [("fabric", "linen"), ("legs", "oak")])
  expect Description.read("a,b=c:d:e=f=g:h") == described("a,b=c", [("d:e", "f=g:h")])
}

test "there may be no options, or one with an empty name" {
  expect Description.read("bench:") == described("bench", [])
  expect Description.read("bench:=oak") == described("bench", [("", "oak")])
}

test "quotes, backslashes and spaces are part of a name" {
  expect Description.read(`sofa: legs="oak\,a=b" `)
    == described("sofa", [(" legs", `"oak\`), ("a", `b" `)])
}

test "a malformed sample, or one that repeats an option, isn't read" {
  text = each("", "sofa", "sofa:legs", "sofa:,", "sofa:legs=oak,", "sofa:legs=oak,a=b,legs=ash")
  expect Description.read(text) is none
}

fn found(texts: [Str]) -> List<Sample> {
  bench = Product { id: "bench", revision: "A", options: [], exclusions: [], views: [] }
  descriptions = texts.map(text => Description.read(text) else panic("{text} is malformed"))
  find_samples(descriptions, [sofa(), bench])
}

test "samples keep their order, and their options may come in any" {
  expect found(["bench:", "sofa:legs=oak,filling=down,fabric=linen"]) == [
    Sample { product: "bench", combination: [] },
    Sample { product: "sofa", combination: [1, 0, 1] },
  ]
}

fn fault_in(texts: [Str]) -> Text? {
  _ = found(texts) catch e { return e.reason }
  none
}

test "the first fault of the first sample that doesn't fit is named" {
  (text, expected) = each(
    ("Sofa:fabric=linen", `the catalog doesn't have "Sofa"`),
    (":", `the catalog doesn't have ""`),
    ("bench:=oak", `bench has no option ""`),
    ("sofa:fabric=linnen,leg=oak,filling=down", `sofa has no option "leg"`),
    ("sofa:", `sofa needs a value for "fabric"`),
    ("sofa:filling=hay,fabric=linen", `sofa needs a value for "legs"`),
    ("sofa:fabric=oak", `sofa has no value "oak" for "fabric"`),
    ("sofa:fabric=linen,legs=oak,filling=", `sofa has no value "" for "filling"`),
  )
  expect fault_in(["bench:", text, "futon:"]) == expected
}
