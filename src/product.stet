// A product, its option rules, and the combinations that those leave on sale. Options and their
// values are referred to by position, since a product can have millions of combinations.

pub data Option { name: Text, values: List<Text> }

pub fn Option.choice(self, value: Size) -> (Text, Text) { (@name, @values[value]) }

// The position of the chosen value, for each of a product's options in turn.
pub type Combination = List<Size>

// A combination meets this if its choice for the option is one of the values.
pub data Condition { option: Size, values: Set<Size> }

// A combination that meets all of the conditions isn't sold. There's at least one, since the
// catalog is refused if a rule names no option.
pub data Exclusion { conditions: List<Condition> } where conditions.size > 0

pub fn Exclusion.has_condition_on(self, option: Size) -> Bool {
  @conditions.any(condition => condition.option == option)
}

pub fn Exclusion.ties_options(self) -> Bool {
  @conditions.any(condition => condition.option != @conditions[0].option)
}

// A way to photograph a product. `shows` has the options that can be seen in it.
pub data View { name: Text, shows: List<Size>, is_required: Bool }

pub data Product {
  id: Text,
  revision: Text,
  options: List<Option>,
  exclusions: List<Exclusion>,
  views: List<View>,
}
  where every view in views {
    every option in view.shows { option < options.size }
  }

// The name and the value of each option.
pub fn Product.choices(self, combination: Combination) -> List<(Text, Text)> {
  List.filled_by(@options.size, at => @options[at].choice(combination[at]))
}

// Tags refer to things by name, so no two options, views or values of an option may share one.
pub spec fn has_unique_options(options: [Option]) -> Bool {
  options.all_distinct(option => option.name)
    and every option in options { option.values.all_distinct(value => value) }
}

pub spec fn has_unique_names(product: Product) -> Bool {
  has_unique_options(product.options) and product.views.all_distinct(view => view.name)
}

pub spec fn meets(choices: [Size], condition: Condition) -> Bool {
  condition.option < choices.size and condition.values.has(choices[condition.option])
}

pub spec fn meets_all(choices: [Size], conditions: [Condition]) -> Bool {
  every condition in conditions { meets(choices, condition) }
}

pub spec fn is_excluded(choices: [Size], exclusions: [Exclusion]) -> Bool {
  any exclusion in exclusions { meets_all(choices, exclusion.conditions) }
}

// It has one of the values of each option, whether or not that's sold.
pub spec fn is_combination_of(product: Product, combination: [Size]) -> Bool {
  combination.size == product.options.size and is_offered(product, combination)
}

// Each choice so far is one of its option's values.
pub spec fn is_offered(product: Product, choices: [Size]) -> Bool {
  choices.size <= product.options.size
    and every option, value in choices { value < product.options[option].values.size }
}

// The choices so far break a rule, whatever is chosen for the remaining options.
spec fn breaks_a_rule(product: Product, choices: [Size]) -> Bool {
  is_excluded(choices, product.exclusions)
}

pub spec fn is_sold(product: Product, combination: [Size]) -> Bool {
  combination.size == product.options.size
    and is_offered(product, combination)
    and not breaks_a_rule(product, combination)
}

pub fn Product.sells(self, combination: [Size]) -> Bool {
  claim result == is_sold(self, combination)

  if combination.size != @options.size { return false }
  for option, value in combination {
    if value >= @options[option].values.size { return false }
  }

  not @exclusions.any(exclusion => exclusion.conditions.all(condition => {
    combination.get(condition.option) is some(value) and condition.values.has(value)
  }))
}

// The list has everything that's sold, each just once, and nothing else. So it can be counted.
pub spec fn lists_all_sold(product: Product, list: [Combination]) -> Bool {
  list.all_distinct(combination => combination)
    and (every combination in list { is_sold(product, combination) })
    and every combination: Combination {
      if is_sold(product, combination) { list.has(combination) }
    }
}
