// A product, its option rules, and the combinations that those leave on sale. Options and their
// values are referred to by position, since a product can have millions of combinations.
import ./rule_index { RuleIndex }

pub data Option { name: Text, values: List<Text> }

pub fn Option.choice(self, value: Size) -> (Text, Text) { (@name, @values[value]) }

// The position of the chosen value, for each of a product's options in turn.
pub type Combination = List<Size>

// A combination meets this if its choice for the option is one of the values.
pub data Condition { option: Size, values: Set<Size> }

// A combination that meets all of the conditions isn't sold.
pub data Exclusion { conditions: List<Condition> }

// A way to photograph a product. `shows` has the options that can be seen in it.
pub data View { name: Text, shows: List<Size>, is_required: Bool }

pub data Product {
  id: Text,
  revision: Text,
  options: List<Option>,
  exclusions: List<Exclusion>,
  views: List<View>,
}
  where every view in views {
    every option in view.shows { option < options.size }
  }

// The name and the value of each option.
pub fn Product.choices(self, combination: Combination) -> List<(Text, Text)> {
  List.filled_by(@options.size, at => @options[at].choice(combination[at]))
}

// Tags refer to things by name, so no two options, views or values of an option may share one.
pub spec fn has_unique_options(options: [Option]) -> Bool {
  options.all_distinct(option => option.name)
    and every option in options { option.values.all_distinct(value => value) }
}

pub spec fn has_unique_names(product: Product) -> Bool {
  has_unique_options(product.options) and product.views.all_distinct(view => view.name)
}

pub spec fn meets(choices: [Size], condition: Condition) -> Bool {
  condition.option < choices.size and condition.values.has(choices[condition.option])
}

pub spec fn meets_all(choices: [Size], conditions: [Condition]) -> Bool {
  every condition in conditions { meets(choices, condition) }
}

pub spec fn is_excluded(choices: [Size], exclusions: [Exclusion]) -> Bool {
  any exclusion in exclusions { meets_all(choices, exclusion.conditions) }
}

// Each choice so far is one of its option's values.
spec fn is_offered(product: Product, choices: [Size]) -> Bool {
  choices.size <= product.options.size
    and every option, value in choices { value < product.options[option].values.size }
}

// The choices so far break a rule, whatever is chosen for the remaining options.
spec fn breaks_a_rule(product: Product, choices: [Size]) -> Bool {
  is_excluded(choices, product.exclusions)
}

pub spec fn is_sold(product: Product, combination: [Size]) -> Bool {
  combination.size == product.options.size
    and is_offered(product, combination)
    and not breaks_a_rule(product, combination)
}

pub fn Product.sells(self, combination: [Size]) -> Bool {
  claim result == is_sold(self, combination)

  if combination.size != @options.size { return false }
  for option, value in combination {
    if value >= @options[option].values.size { return false }
  }

  not @exclusions.any(exclusion => exclusion.conditions.all(condition => {
    combination.get(condition.option) is some(value) and condition.values.has(value)
  }))
}

// The list has everything that's sold, each just once, and nothing else. So it can be counted.
pub spec fn lists_all_sold(product: Product, list: [Combination]) -> Bool {
  list.all_distinct(combination => combination)
    and (every combination in list { is_sold(product, combination) })
    and every combination: Combination {
      if is_sold(product, combination) { list.has(combination) }
    }
}

// The combination is sold, and begins with these choices.
spec fn continues(product: Product, start: [Size], combination: [Size]) -> Bool {
  is_sold(product, combination)
    and start.size <= combination.size
    and every option, value in start { combination[option] == value }
}

// The option's values that no rule forbids after these choices, in order.
fn Product.open_values(self, rules: RuleIndex, start: [Size], option: Size) -> List<Size> {
  proved require option < @options.size and identical(rules.exclusions, @exclusions)
  claim result.all_distinct(value => value)
  claim every value in result {
    value < @options[option].values.size and not rules.is_forbidden(start, option, value)
  }

  claim every combination: Combination {
    if continues(self, start, combination) { result.has(combination[option]) }
  }

  var open = List<Size>()
  for value in 0..@options[option].values.size {
    invariant every earlier in 0..value {
      rules.is_forbidden(start, option, earlier) or open.has(earlier)
    }

    if not rules.forbids(start, option, value) { open.push(value) }
  }

  open
}

// The later options whose open values may depend on the choice for this one.
fn Product.options_tied_to(self, option: Size) -> List<Size> {
  claim every later in result { later < @options.size }

  var tied = Set<Size>()
  for exclusion in @exclusions {
    named = exclusion.conditions.map(condition => condition.option)
    if named.has(option) { tied.extend(named) }
  }

  tied.keys().filter(other => option < other < @options.size)
}

// The next option's open values, but for those that would leave one of `tied` with none.
fn Product.next_values(self, rules: RuleIndex, start: [Size], tied: [Size]) -> List<Size> {
  proved require start.size < @options.size and identical(rules.exclusions, @exclusions)
  proved require every later in tied { later < @options.size }
  claim result.all_distinct(value => value)
  claim every value in result {
    value < @options[start.size].values.size and not breaks_a_rule(self, start + [value])
  }

  claim every combination: Combination {
    if continues(self, start, combination) { result.has(combination[start.size]) }
  }

  var values = @open_values(rules, start, start.size)
  for later in tied {
    open = @open_values(rules, start, later)
    values.retain(value => rules.allows_any(start + [value], later, open))
  }

  values
}

// Continues each start with each value of the next option that may lead to something sold.
fn Product.choose(
  self,
  rules: RuleIndex,
  option: Size,
  starts: [Combination],
) -> List<Combination> {
  proved require option < @options.size and identical(rules.exclusions, @exclusions)
  proved require every start in starts { start.size == option and is_offered(self, start) }
  proved require starts.all_distinct(start => start)
  claim result.all_distinct(choices => choices)
  claim every choices in result {
    choices.size == option + 1 and is_offered(self, choices) and not breaks_a_rule(self, choices)
  }

  claim every combination: Combination {
    if is_sold(self, combination) and starts.has(combination[..option]) {
      result.has(combination[..option + 1])
    }
  }

  tied = @options_tied_to(option)
  var continued = List<Combination>()
  for at, start in starts {
    values = @next_values(rules, start, tied)
    for done, value in values {
      invariant every earlier in continued {
        earlier.size == option + 1
          and (starts[..at].has(earlier[..option])
            or earlier[..option] == start and values[..done].has(earlier[option]))
      }

      continued.push(start + [value])
    }
  }

  continued
}

// Returns them in the catalog's order. A choice is dropped as soon as it breaks a rule or leaves a
// later option with no value, so the combinations that begin with it are never built.
pub fn Product.sold_combinations(self) -> List<Combination> {
  claim lists_all_sold(self, result)

  if @exclusions.any(exclusion => exclusion.conditions.is_empty()) { return [] }
  rules = RuleIndex(self)
  for option in 0..@options.size {
    if @open_values(rules, [], option).is_empty() { return [] }
  }

  var starts: List<Combination> = [[]]
  for option in 0..@options.size {
    invariant every combination: Combination {
      if is_sold(self, combination) { starts.has(combination[..option]) }
    }

    starts = @choose(rules, option, starts)
  }

  starts
}
