// A product, its option rules, and the combinations that those leave on sale. Options and their
// values are referred to by position, since a product can have millions of combinations.

pub data Option { name: Text, values: List<Text> }

pub fn Option.choice(self, value: Size) -> (Text, Text) { (@name, @values[value]) }

// The position of the chosen value, for each of a product's options in turn.
pub type Combination = List<Size>

// A combination meets this if its choice for the option is one of the values.
pub data Condition { option: Size, values: Set<Size> }

// A combination that meets all of the conditions isn't sold.
pub data Exclusion { conditions: List<Condition> }

// A way to photograph a product. `shows` has the options that can be seen in it.
pub data View { name: Text, shows: List<Size>, is_required: Bool }

pub data Product {
  id: Text,
  revision: Text,
  options: List<Option>,
  exclusions: List<Exclusion>,
  views: List<View>,
}
  where every view in views {
    every option in view.shows { option < options.size }
  }

// Tags refer to things by name, so no two options, views or values of an option may share one.
pub spec fn has_unique_options(options: [Option]) -> Bool {
  options.all_distinct(option => option.name)
    and every option in options { option.values.all_distinct(value => value) }
}

pub spec fn has_unique_names(product: Product) -> Bool {
  has_unique_options(product.options) and product.views.all_distinct(view => view.name)
}

pub spec fn meets(choices: [Size], condition: Condition) -> Bool {
  condition.option < choices.size and condition.values.has(choices[condition.option])
}

pub spec fn meets_all(choices: [Size], conditions: [Condition]) -> Bool {
  every condition in conditions { meets(choices, condition) }
}

pub spec fn is_excluded(choices: [Size], exclusions: [Exclusion]) -> Bool {
  any exclusion in exclusions { meets_all(choices, exclusion.conditions) }
}

// Each choice so far is one of its option's values.
spec fn is_offered(product: Product, choices: [Size]) -> Bool {
  choices.size <= product.options.size
    and every option, value in choices { value < product.options[option].values.size }
}

// The choices so far break a rule, whatever is chosen for the remaining options.
spec fn breaks_a_rule(product: Product, choices: [Size]) -> Bool {
  is_excluded(choices, product.exclusions)
}

pub spec fn is_sold(product: Product, combination: [Size]) -> Bool {
  combination.size == product.options.size
    and is_offered(product, combination)
    and not breaks_a_rule(product, combination)
}

// The list has everything that's sold, each just once, and nothing else. So it can be counted.
pub spec fn lists_all_sold(product: Product, list: [Combination]) -> Bool {
  list.all_distinct(combination => combination)
    and (every combination in list { is_sold(product, combination) })
    and every combination: Combination {
      if is_sold(product, combination) { list.has(combination) }
    }
}

fn Product.excludes(self, choices: [Size]) -> Bool {
  claim result == breaks_a_rule(self, choices)

  @exclusions.any(exclusion => exclusion.conditions.all(condition => {
    condition.option < choices.size and condition.values.has(choices[condition.option])
  }))
}

// Continues each start with each value of the next option, leaving out what a rule excludes.
fn Product.choose(self, option: Size, starts: [Combination]) -> List<Combination> {
  proved require option < @options.size
  proved require every start in starts { start.size == option and is_offered(self, start) }
  proved require starts.all_distinct(start => start)
  claim result.all_distinct(choices => choices)
  claim every choices in result {
    choices.size == option + 1 and is_offered(self, choices) and not breaks_a_rule(self, choices)
  }

  claim every start in starts {
    every value in 0..@options[option].values.size {
      breaks_a_rule(self, start + [value]) or result.has(start + [value])
    }
  }

  claim every combination: Combination {
    if is_sold(self, combination) and starts.has(combination[..option]) {
      result.has(combination[..option + 1])
    }
  } by {
    sold_start_is_continued(self, combination, option, starts, result)
  }

  var continued = List<Combination>()
  for at, start in starts {
    for value in 0..@options[option].values.size {
      invariant every earlier in continued {
        earlier.size == option + 1
          and (starts[..at].has(earlier[..option])
            or earlier[..option] == start and earlier[option] < value)
      }

      choices = start + [value]
      if not @excludes(choices) { continued.push(choices) }
    }
  }

  continued
}

proof fn sold_start_is_continued(
  product: Product,
  combination: [Size],
  option: Size,
  starts: [Combination],
  continued: [Combination],
) {
  require is_sold(product, combination),
    option < combination.size,
    starts.has(combination[..option])
  require every start in starts {
    every value in 0..product.options[option].values.size {
      breaks_a_rule(product, start + [value]) or continued.has(start + [value])
    }
  }

  claim continued.has(combination[..option + 1])

  sold_has_valid_start(product, combination, option)

  // The search is slow unless it's shown which start and which value to try.
  if starts.first_where(each => each == combination[..option]) is some(start) {
    prove identical(start + [combination[option]], combination[..option + 1])
    prove continued.has(start + [combination[option]])
  }
}

// Whatever is sold can be reached one choice at a time, without breaking a rule on the way.
proof fn sold_has_valid_start(product: Product, combination: [Size], option: Size) {
  require is_sold(product, combination), option < combination.size
  claim combination[..option + 1] == combination[..option] + [combination[option]]
  claim not breaks_a_rule(product, combination[..option + 1])
}

// Returns them in the catalog's order. Rules are applied after each option, so the combinations
// that begin with an excluded choice are never built.
pub fn Product.sold_combinations(self) -> List<Combination> {
  claim lists_all_sold(self, result)

  if @excludes([]) { return [] }
  var starts: List<Combination> = [[]]
  for option in 0..@options.size {
    invariant every combination: Combination {
      if is_sold(self, combination) { starts.has(combination[..option]) }
    }

    starts = @choose(option, starts)
  }

  starts
}
