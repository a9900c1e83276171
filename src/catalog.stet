// A product as the catalog sends it, and the checks that turn that into a Product.
import json { Json }
import ./product {
  Combination, Condition, Exclusion, Option, Product, View, has_unique_names, has_unique_options,
  is_excluded, is_sold, meets, meets_all,
}

// `rules` has no default, since a catalog that left them out would seem to sell everything.
pub data Entry is Json {
  id: Text,
  revision: Text,
  options: List<Option>,
  rules: List<Rule>,
  views: List<ViewEntry>,
}

pub data ViewEntry { name: Text, shows: List<Text>, required: Bool = true }

// A combination fits this if, for each option that's named, it has one of the listed values.
pub type Selection = Map<Text, List<Text>>

// This isn't a record, because those skip unknown fields, and here one could change what's sold.
pub type Rule = Map<Text, Selection>

pub data Invalid { reason: Text }

// ## What an entry means, as README.md says it

// The combination has one value for each option.
spec fn is_combination_of(options: [Option], combination: [Size]) -> Bool {
  combination.size == options.size
    and every at, value in combination { value < options[at].values.size }
}

// The combination's value for the option with this name is one of these.
pub spec fn has_one_of(options: [Option], combination: [Size], name: Text, values: [Text]) -> Bool {
  any at, option in options {
    option.name == name
      and at < combination.size
      and option.values.get(combination[at]) is some(value)
      and values.has(value)
  }
}

spec fn fits(options: [Option], combination: [Size], selection: Selection) -> Bool {
  every name, values in selection { has_one_of(options, combination, name, values) }
}

spec fn breaks(options: [Option], combination: [Size], rule: Rule) -> Bool {
  if rule.get("never") is some(banned) { return fits(options, combination, banned) }
  rule.get("if") is some(given)
    and rule.get("then") is some(needed)
    and fits(options, combination, given)
    and not fits(options, combination, needed)
}

pub spec fn sells(entry: Entry, combination: [Size]) -> Bool {
  is_combination_of(entry.options, combination)
    and every rule in entry.rules { not breaks(entry.options, combination, rule) }
}

spec fn is_read_as(options: [Option], listed: ViewEntry, view: View) -> Bool {
  view.name == listed.name
    and view.is_required == listed.required
    and view.shows.size == listed.shows.size
    and every at, option in view.shows {
      option < options.size and options[option].name == listed.shows[at]
    }
}

// The product sells just what the entry does, and each of its views shows the same options.
pub spec fn describes(entry: Entry, product: Product) -> Bool {
  product.id == entry.id
    and product.revision == entry.revision
    and identical(product.options, entry.options)
    and product.views.size == entry.views.size
    and (every at, view in product.views { is_read_as(entry.options, entry.views[at], view) })
    and every combination: Combination {
      is_sold(product, combination) == sells(entry, combination)
    }
}

// ## Which entries make sense, as NOTES.md says it

spec fn offers(options: [Option], name: Text, values: [Text]) -> Bool {
  any option in options {
    option.name == name and every value in values { option.values.has(value) }
  }
}

spec fn is_valid_part(options: [Option], selection: Selection) -> Bool {
  selection.size > 0 and every name, values in selection { offers(options, name, values) }
}

spec fn is_valid_rule(options: [Option], rule: Rule) -> Bool {
  (rule.size == 1 and rule.has("never") or rule.size == 2 and rule.has("if") and rule.has("then"))
    and every _, selection in rule { is_valid_part(options, selection) }
}

spec fn is_valid_view(options: [Option], view: ViewEntry) -> Bool {
  view.shows.all_distinct(name => name) and every name in view.shows {
    any option in options { option.name == name }
  }
}

// An empty tag is a missing one, so no picture could be tagged with an empty name.
spec fn can_be_tagged(entry: Entry) -> Bool {
  entry.id != ""
    and entry.revision != ""
    and (every view in entry.views { view.name != "" })
    and every option in entry.options { not option.values.has("") }
}

pub spec fn is_valid(entry: Entry) -> Bool {
  can_be_tagged(entry)
    and has_unique_options(entry.options)
    and entry.views.all_distinct(view => view.name)
    and (every rule in entry.rules { is_valid_rule(entry.options, rule) })
    and every view in entry.views { is_valid_view(entry.options, view) }
}

// ## Reading an entry

fn Entry.check_no_empty_name(self) {
  claim succeeds == can_be_tagged(self)

  if @id.is_empty() { fail Invalid { reason: "its id is empty" } }
  if @revision.is_empty() { fail Invalid { reason: "its revision is empty" } }
  if @views.any(view => view.name.is_empty()) { fail Invalid { reason: "a view's name is empty" } }
  for option in @options {
    if option.values.has("") { fail Invalid { reason: "{option.name} has an empty value" } }
  }
}

fn check_unique(kind: Str, names: [Text]) {
  claim succeeds == names.all_distinct(name => name)

  var seen = Set<Text>()
  for name in names {
    if not seen.add(name) {
      fail Invalid { reason: "the {kind} {json.quote(name)} is listed twice" }
    }
  }
}

fn find_option(options: [Option], name: Str) -> Size {
  options.find_where(option => option.name == name)
    else fail Invalid { reason: "there's no option {json.quote(name)}" }
}

fn find_value(option: Option, name: Str) -> Size {
  claim succeeds == option.values.any(value => value == name)
  claim if succeeds { option.values.get(result) == name }

  option.values.find_where(value => value == name)
    else fail Invalid { reason: "{option.name} has no value {json.quote(name)}" }
}

fn condition_of(options: [Option], name: Text, values: [Text]) -> Condition {
  proved require has_unique_options(options)
  claim succeeds == offers(options, name, values)
  claim if succeeds { result.option < options.size }
  claim if succeeds {
    every combination: Combination {
      meets(combination, result) == has_one_of(options, combination, name, values)
    }
  }

  option = find_option(options, name)
  positions = values.map(value => find_value(options[option], value))
  Condition { option, values: Set.of(positions) }
}

fn conditions_of(options: [Option], selection: Selection) -> List<Condition> {
  proved require has_unique_options(options)
  claim succeeds == is_valid_part(options, selection)
  claim if succeeds {
    result.size > 0 and every condition in result { condition.option < options.size }
  }

  claim if succeeds {
    every combination: Combination {
      meets_all(combination, result) == fits(options, combination, selection)
    }
  }

  if selection.is_empty() { fail Invalid { reason: "each part has to name an option" } }
  selection.map((name, values) => condition_of(options, name, values))
}

fn opposite(options: [Option], condition: Condition) -> Condition {
  proved require condition.option < options.size
  claim every combination: Combination {
    if is_combination_of(options, combination) {
      meets(combination, result) != meets(combination, condition)
    }
  }

  var values = Set<Size>()
  for value in 0..options[condition.option].values.size {
    invariant every other: Size {
      values.has(other) == (other < value and not condition.values.has(other))
    }

    if not condition.values.has(value) { values.add(value) }
  }

  Condition { option: condition.option, values }
}

// Excludes what meets all of `given`, unless it also meets all of `needed`.
fn unless_all(options: [Option], given: List<Condition>, needed: [Condition]) -> List<Exclusion> {
  proved require every condition in needed { condition.option < options.size }
  claim every combination: Combination {
    if is_combination_of(options, combination) {
      is_excluded(combination, result)
        == (meets_all(combination, given) and not meets_all(combination, needed))
    }
  }

  var exclusions = List<Exclusion>()
  for condition in needed {
    exclusions.push(Exclusion { conditions: given + [opposite(options, condition)] })
  }

  exclusions
}

fn exclusions_of(options: [Option], rule: Rule) -> List<Exclusion> {
  proved require has_unique_options(options)
  claim succeeds == is_valid_rule(options, rule)
  claim if succeeds {
    every combination: Combination {
      if is_combination_of(options, combination) {
        is_excluded(combination, result) == breaks(options, combination, rule)
      }
    }
  }

  match rule.keys().sorted() {
    ["never"] => [Exclusion { conditions: conditions_of(options, rule["never"]) }]
    ["if", "then"] =>
      unless_all(options, conditions_of(options, rule["if"]), conditions_of(options, rule["then"]))
    else => fail Invalid { reason: `it has to have just "never", or just "if" and "then"` }
  }
}

fn view_of(options: [Option], entry: ViewEntry) -> View {
  claim succeeds == is_valid_view(options, entry)
  claim if succeeds { is_read_as(options, entry, result) }

  check_unique("option", entry.shows)
  shows = entry.shows.map(name => find_option(options, name))
  View { name: entry.name, shows, is_required: entry.required }
}

fn read_rules(options: [Option], rules: [Rule]) -> List<Exclusion> {
  proved require has_unique_options(options)
  claim succeeds == every rule in rules { is_valid_rule(options, rule) }
  claim if succeeds {
    every combination: Combination {
      if is_combination_of(options, combination) {
        is_excluded(combination, result) == any rule in rules { breaks(options, combination, rule) }
      }
    }
  }

  var exclusions = List<Exclusion>()
  for at, rule in rules {
    exclusions += exclusions_of(options, rule) catch e {
      fail Invalid { reason: "rule {at + 1}: {e.reason}" }
    }
  }

  exclusions
}

fn read_views(options: [Option], entries: [ViewEntry]) -> List<View> {
  claim succeeds == every entry in entries { is_valid_view(options, entry) }
  claim if succeeds {
    result.size == entries.size
      and every at, view in result { is_read_as(options, entries[at], view) }
  }

  var views = List<View>()
  for entry in entries {
    views.push(view_of(options, entry) catch e {
      fail Invalid { reason: "view {json.quote(entry.name)}: {e.reason}" }
    })
  }

  views
}

pub fn Entry.to_product(self) -> Product {
  claim succeeds == is_valid(self)
  claim if succeeds { describes(self, result) and has_unique_names(result) }

  @check_no_empty_name()
  check_unique("option", @options.map(option => option.name))
  check_unique("view", @views.map(view => view.name))
  for option in @options { check_unique("{option.name} value", option.values) }

  exclusions = read_rules(@options, @rules)
  views = read_views(@options, @views)
  Product { id: @id, revision: @revision, options: @options, exclusions, views }
}
