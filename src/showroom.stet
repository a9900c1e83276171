// The pieces that are standing in the showroom, and so cost nothing to build.
import json
import ./product { Combination, Option, Product }

// A sample as the command line describes it: a product's id, and a value for each option's name.
pub data Description { id: Text, choices: Map<Text, Text> }

pub Description is Shown {
  fn text(self) -> Text {
    "{@id}:{@choices.map((name, value) => "{name}={value}").join(",")}"
  }
}

pub Description is FromText {
  misfit = "must be ID:OPTION=VALUE,OPTION=VALUE and so on, with no option repeated"
  fn read(text: Str) -> Description? {
    (id, some(listed)) = text.cut(':') else return none
    var choices = Map<Text, Text>()
    if listed.is_empty() { return Description { id, choices } }

    for choice in listed.split(',') {
      (name, some(value)) = choice.cut('=') else return none
      if choices.has(name) { return none }
      choices[name] = value
    }

    Description { id, choices }
  }
}

// `product` is an id. Each of the combination's values is offered, but together they may not be
// sold.
pub data Sample { product: Text, combination: Combination }

pub data NotInCatalog { reason: Text }

// It gives one of the values of each of the product's options, and names no other option.
spec fn fits(description: Description, product: Product) -> Bool {
  description.id == product.id
    and (every name, _ in description.choices {
      any option in product.options { option.name == name }
    })
    and every option in product.options {
      description.choices.get(option.name) is some(value) and option.values.has(value)
    }
}

spec fn is_described(sample: Sample, description: Description, product: Product) -> Bool {
  sample.product == description.id
    and sample.product == product.id
    and sample.combination.size == product.options.size
    and every at, option in product.options {
      description.choices.get(option.name) is some(value)
        and option.values.get(sample.combination[at]) == value
    }
}

// They're the pieces that were described, in the same order.
pub spec fn are_described(
  samples: [Sample],
  descriptions: [Description],
  products: [Product],
) -> Bool {
  samples.size == descriptions.size and every at, sample in samples {
    any product in products { is_described(sample, descriptions[at], product) }
  }
}

fn Description.value_for(self, option: Option) -> Size {
  value = @choices.get(option.name)
    else fail NotInCatalog { reason: "{@id} needs a value for {json.quote(option.name)}" }
  option.values.find(value) else fail NotInCatalog {
    reason: "{@id} has no value {json.quote(value)} for {json.quote(option.name)}",
  }
}

fn Description.find_in(self, products: [Product]) -> Sample {
  proved require products.all_distinct(product => product.id)
  claim succeeds == any product in products { fits(self, product) }
  claim if succeeds {
    any product in products { is_described(result, self, product) }
  }

  subject = products.first_where(product => product.id == @id)
    else fail NotInCatalog { reason: "the catalog doesn't have {json.quote(@id)}" }
  for name, _ in @choices {
    if not subject.options.any(option => option.name == name) {
      fail NotInCatalog { reason: "{@id} has no option {json.quote(name)}" }
    }
  }

  var combination: Combination = []
  for option in subject.options { combination.push(@value_for(option)) }

  Sample { product: @id, combination }
}

pub fn find_samples(descriptions: [Description], products: [Product]) -> List<Sample> {
  proved require products.all_distinct(product => product.id)
  claim succeeds == every description in descriptions {
    any product in products { fits(description, product) }
  }

  claim if succeeds { are_described(result, descriptions, products) }

  descriptions.map(description => description.find_in(products))
}

pub fn Sample.is_sold_in(self, products: [Product]) -> Bool {
  products.any(product => product.id == @product and product.sells(@combination))
}
