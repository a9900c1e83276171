// Finds the exclusions that concern some choices, without trying all of a product's.
import ./product { Condition, Exclusion, Product, meets }

// The exclusion applies to whatever begins with `start`, and has this value for the option.
pub spec fn rules_out(exclusion: Exclusion, start: [Size], option: Size, value: Size) -> Bool {
  every condition in exclusion.conditions {
    meets(start, condition) or condition.option == option and condition.values.has(value)
  }
}

// An exclusion only applies if all of its conditions are met, so it's filed under just one of them.
// `filed` has positions in `exclusions`, by an option and one of its values.
pub type RuleIndex { pub readonly exclusions: [Exclusion], filed: Map<(Size, Size), List<Size>> }
  claim every _, positions in @filed {
    every at in positions { at < @exclusions.size }
  }
  claim every at, exclusion in @exclusions {
    any condition in exclusion.conditions { is_filed(@filed, at, condition) }
  }

spec fn is_filed(filed: Map<(Size, Size), List<Size>>, at: Int, condition: Condition) -> Bool {
  every value in condition.values {
    filed.get((condition.option, value)) is some(positions) and positions.any(each => each == at)
  }
}

fn file_under(edit filed: Map<(Size, Size), List<Size>>, at: Size, condition: Condition) {
  proved require every _, positions in filed {
    every each in positions { each <= at }
  }

  claim every _, positions in filed {
    every each in positions { each <= at }
  }

  claim is_filed(filed, at, condition)
  claim every key, positions in old filed {
    filed.has(key) and every each in positions { filed[key].has(each) }
  }

  for value in condition.values { filed.get_or_insert((condition.option, value), []).push(at) }
}

// Roughly how much of the product's combinations meet the condition.
fn share_of(product: Product, condition: Condition) -> F64 {
  F64(condition.values.size) / F64(product.options[condition.option].values.size + 1)
}

pub fn RuleIndex.new(product: Product) -> RuleIndex {
  proved require every exclusion in product.exclusions { exclusion.conditions.size > 0 }
  claim identical(result.exclusions, product.exclusions)

  var filed = Map<(Size, Size), List<Size>>()
  for at, exclusion in product.exclusions {
    invariant every earlier in 0..at {
      any condition in product.exclusions[earlier].conditions {
        is_filed(filed, earlier, condition)
      }
    }

    rarest = exclusion.conditions.min_by(condition => share_of(product, condition))
      else panic("an exclusion has a condition")
    file_under(edit filed, at, rarest)
  }

  RuleIndex { exclusions: product.exclusions, filed }
}

pub spec fn RuleIndex.is_forbidden(self, start: [Size], option: Size, value: Size) -> Bool {
  any exclusion in @exclusions { rules_out(exclusion, start, option, value) }
}

pub fn RuleIndex.allows_any(self, start: [Size], option: Size, values: [Size]) -> Bool {
  claim result == any value in values { not @is_forbidden(start, option, value) }

  values.any(value => not @forbids(start, option, value))
}

// Whether an exclusion stops what begins with `start` from having this value for the option.
pub fn RuleIndex.forbids(self, start: [Size], option: Size, value: Size) -> Bool {
  claim result == @is_forbidden(start, option, value)

  for chosen, its_value in start {
    if @forbids_under((chosen, its_value), start, option, value) { return true }
  }

  @forbids_under((option, value), start, option, value)
}

fn RuleIndex.forbids_under(
  self,
  key: (Size, Size),
  start: [Size],
  option: Size,
  value: Size,
) -> Bool {
  claim result
    == (@filed.get(key) is some(listed)
      and any at in listed { rules_out(@exclusions[at], start, option, value) })

  positions = @filed.get(key) else return false
  positions.any(at => @exclusions[at].conditions.all(condition => {
    if condition.option < start.size and condition.values.has(start[condition.option]) {
      return true
    }

    condition.option == option and condition.values.has(value)
  }))
}
