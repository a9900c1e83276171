// A product as the catalog sends it, and the checks that turn that into a Product.
import json { Json }
import ./product { Condition, Exclusion, Option, Product, View }

// `rules` has no default, since a catalog that left them out would seem to sell everything.
pub data Entry is Json {
  id: Text,
  revision: Text,
  options: List<Option>,
  rules: List<Rule>,
  views: List<ViewEntry>,
}

pub data ViewEntry { name: Text, shows: List<Text>, required: Bool = true }

// A combination fits this if, for each option that's named, it has one of the listed values.
pub type Selection = Map<Text, List<Text>>

// This isn't a record, because those skip unknown fields, and here one could change what's sold.
pub type Rule = Map<Text, Selection>

pub data Invalid { reason: Text }

pub fn check_unique(kind: Str, names: [Text]) {
  var seen = Set<Text>()
  for name in names {
    if not seen.add(name) {
      fail Invalid { reason: "the {kind} {json.quote(name)} is listed twice" }
    }
  }
}

fn find_option(options: [Option], name: Str) -> Size {
  options.find_where(option => option.name == name)
    else fail Invalid { reason: "there's no option {json.quote(name)}" }
}

fn find_value(option: Option, name: Str) -> Size {
  option.values.find_where(value => value == name)
    else fail Invalid { reason: "{option.name} has no value {json.quote(name)}" }
}

fn conditions_of(options: [Option], selection: Selection) -> List<Condition> {
  if selection.is_empty() { fail Invalid { reason: "each part has to name an option" } }

  selection.map((name, values) => {
    option = find_option(options, name)
    Condition { option, values: Set.of(values.map(value => find_value(options[option], value))) }
  })
}

fn opposite(options: [Option], condition: Condition) -> Condition {
  var values = Set<Size>()
  for value in 0..options[condition.option].values.size {
    if not condition.values.has(value) { values.add(value) }
  }

  Condition { option: condition.option, values }
}

fn exclusions_of(options: [Option], rule: Rule) -> List<Exclusion> {
  match rule.keys().sorted() {
    ["never"] => [Exclusion { conditions: conditions_of(options, rule["never"]) }]
    ["if", "then"] => {
      given = conditions_of(options, rule["if"])
      conditions_of(options, rule["then"]).map(needed => {
        Exclusion { conditions: given + [opposite(options, needed)] }
      })
    }
    else => fail Invalid { reason: `it has to have just "never", or just "if" and "then"` }
  }
}

fn view_of(options: [Option], entry: ViewEntry) -> View {
  check_unique("option", entry.shows)
  shows = entry.shows.map(name => find_option(options, name))
  View { name: entry.name, shows, is_required: entry.required }
}

pub fn Entry.to_product(self) -> Product {
  check_unique("option", @options.map(option => option.name))
  check_unique("view", @views.map(view => view.name))
  for option in @options { check_unique("{option.name} value", option.values) }

  var exclusions = List<Exclusion>()
  for at, rule in @rules {
    exclusions += exclusions_of(@options, rule) catch e {
      fail Invalid { reason: "rule {at + 1}: {e.reason}" }
    }
  }

  views = @views.map(view => view_of(@options, view) catch e {
    fail Invalid { reason: "view {json.quote(view.name)}: {e.reason}" }
  })

  Product { id: @id, revision: @revision, options: @options, exclusions, views }
}
