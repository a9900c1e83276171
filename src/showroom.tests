fn described(id: Str, choices: [(Text, Text)]) -> Description {
  Description { id, choices: Map.of_pairs(choices) }
}

test "the id ends at the first colon, and a name at its first =" {
  expect Description.read("sofa:legs=oak,fabric=linen")
    == described("sofa", [("fabric", "linen"), ("legs", "oak")])
  expect Description.read("a,b=c:d:e=f=g:h") == described("a,b=c", [("d:e", "f=g:h")])
}

test "there may be no options, or one with an empty name" {
  expect Description.read("bench:") == described("bench", [])
  expect Description.read("bench:=oak") == described("bench", [("", "oak")])
}

test "quotes, backslashes and spaces are part of a name" {
  expect Description.read(`sofa: legs="oak\,a=b" `)
    == described("sofa", [(" legs", `"oak\`), ("a", `b" `)])
}

test "a malformed sample, or one that repeats an option, isn't read" {
  text = each("", "sofa", "sofa:legs", "sofa:,", "sofa:legs=oak,", "sofa:legs=oak,a=b,legs=ash")
  expect Description.read(text) is none
}
