import ./sold_search { sold_combinations }

const chair = `{"id": "chair", "revision": "A", "price": 300, "rules": [RULES], "options": [`
  + `{"name": "fabric", "values": ["velvet", "linen"]}, `
  + `{"name": "legs", "values": ["oak", "steel"]}, `
  + `{"name": "arms", "values": ["low", "high"]}], "views": [`
  + `{"name": "front", "shows": ["legs", "fabric"]}, `
  + `{"name": "room", "shows": [], "required": false}]}`

fn with_rules(rules: Str) -> Product {
  json.decode<Entry>(chair.replace("RULES", rules)).to_product()
}

// Each combination is written as its three positions, so "010" is velvet, steel and low.
fn sold_under(rules: Str) -> Text {
  sold = sold_combinations(with_rules(rules))
  sold.map(chosen => "{chosen[0]}{chosen[1]}{chosen[2]}").join(" ")
}

test sold_under {
  "" => "000 001 010 011 100 101 110 111"
  `{"never": {"legs": ["steel"], "fabric": ["velvet"]}}` => "000 001 100 101 110 111"
  `{"never": {"legs": ["oak", "steel"], "arms": ["low"]}}` => "001 011 101 111"
  `{"never": {"legs": ["oak"]}}, {"never": {"arms": ["low"]}}` => "011 111"
  `{"if": {"arms": ["high"]}, "then": {"fabric": ["linen"]}}` => "000 010 100 101 110 111"
  `{"if": {"arms": ["high"]}, "then": {"fabric": []}}` => "000 010 100 110"
}

test "all of an if has to fit, and then all of its then" {
  expect sold_under(`{"if": {"fabric": ["velvet"]}, "then": {"legs": ["oak"], "arms": ["low"]}}`)
    == "000 100 101 110 111"
  expect sold_under(`{"if": {"fabric": ["velvet"], "legs": ["oak"]}, "then": {"arms": ["low"]}}`)
    == "000 010 011 100 101 110 111"
}

test "a view is required unless it says otherwise" {
  expect with_rules("").views == [
    View { name: "front", shows: [1, 0], is_required: true },
    View { name: "room", shows: [], is_required: false },
  ]
}

fn refusal(from: Str, to: Str) -> Text {
  entry = json.decode<Entry>(chair.replace(from, to).replace("RULES", ""))
  _ = entry.to_product() catch e { return e.reason }
  "accepted"
}

test refusal {
  `"arms"`, `"legs"`       => `the option "legs" is listed twice`
  `"linen"`, `"velvet"`    => `the fabric value "velvet" is listed twice`
  `"room"`, `"front"`      => `the view "front" is listed twice`
  `["legs",`, `["feet",`   => `view "front": there's no option "feet"`
  `["legs",`, `["fabric",` => `view "front": the option "fabric" is listed twice`
}

test "a name that goes in a tag can't be empty, but may be a space" {
  (name, reason) = each(
    (`"chair"`, "its id is empty"),
    (`"A"`, "its revision is empty"),
    (`"room"`, "a view's name is empty"),
    (`"high"`, "arms has an empty value"),
  )
  expect refusal(name, `""`) == reason and refusal(name, `" "`) == "accepted"
}

test "an option's own name may be empty, since a tag can still have it" {
  expect refusal(`"arms"`, `""`) == "accepted"
}

fn rule_refusal(rule: Str) -> Text { refusal("RULES", rule) }

test rule_refusal {
  `{"never": {"feet": ["oak"]}}` => `rule 1: there's no option "feet"`
  `{"never": {"legs": ["oka"]}}` => `rule 1: legs has no value "oka"`
  `{"never": {}}`                => `rule 1: each part has to name an option`
  `{"if": {"legs": ["oak"]}}`    => `rule 1: it has to have just "never", or just "if" and "then"`
}

test "a rule that's only partly understood is refused" {
  reason = rule_refusal(`{"never": {"legs": ["oak"]}, "unless": {"arms": ["low"]}}`)
  expect reason == `rule 1: it has to have just "never", or just "if" and "then"`
}
