// What outlooks, effects and moves mean, for a whole combination.
part of sold_search

// The exclusion names some of the options from `from` on, and the combination meets it in those.
spec fn meets_rest(combination: [Size], exclusion: Exclusion, from: Int) -> Bool {
  (any condition in exclusion.conditions { condition.option >= from })
    and every condition in exclusion.conditions {
      if condition.option >= from { meets(combination, condition) }
    }
}

spec fn Rulebook.meets_any(self, combination: [Size], positions: [Size], from: Int) -> Bool {
  any at in positions {
    @product.exclusions.get(at) is some(exclusion) and meets_rest(combination, exclusion, from)
  }
}

spec fn Rulebook.is_in(self, numbers: BitSet, combination: [Size], option: Int) -> Bool {
  @bases.get(option) is some(base)
    and combination.get(option) is some(value)
    and numbers.has(base + value)
}

spec fn Rulebook.rules_out(self, effect: Effect, combination: [Size], from: Int) -> Bool {
  (any option in from..combination.size { @is_in(effect.closed, combination, option) })
    or @meets_any(combination, effect.watched, from)
}

spec fn Rulebook.allows(self, outlook: Outlook, combination: [Size], from: Int) -> Bool {
  (every option in from..combination.size { @is_in(outlook.open, combination, option) })
    and not @meets_any(combination, outlook.watched, from)
}

spec fn Rulebook.rules_out_by(
  self,
  effects: Map<Size, Effect>,
  combination: [Size],
  option: Int,
) -> Bool {
  combination.get(option) is some(value)
    and effects.get(value) is some(effect)
    and @rules_out(effect, combination, option + 1)
}

// The value meets the exclusion's conditions on its option.
spec fn fits(exclusion: Exclusion, option: Int, value: Size) -> Bool {
  every condition in exclusion.conditions {
    if condition.option == option { condition.values.has(value) }
  }
}

// It ties options together, and none of them comes before `from`. No outlook allows for it yet.
spec fn is_waiting(exclusion: Exclusion, from: Int) -> Bool {
  (every condition in exclusion.conditions { condition.option >= from })
    and any condition in exclusion.conditions { condition.option != exclusion.conditions[0].option }
}

// The combination is sold, if its options before `from` have this outlook.
spec fn Rulebook.passes(self, outlook: Outlook, combination: [Size], from: Int) -> Bool {
  @allows(outlook, combination, from) and every exclusion in @product.exclusions {
    not (is_waiting(exclusion, from) and meets_all(combination, exclusion.conditions))
  }
}

spec fn is_alike(one: Outlook, other: Outlook) -> Bool {
  one.watched == other.watched
    and every number: Int { one.open.has(number) == other.open.has(number) }
}

// They have different values, and each leads to one of the outlooks.
spec fn are_moves(moves: [Move], option: Option, outlooks: [Outlook]) -> Bool {
  moves.all_distinct(move => move.value) and every move in moves {
    move.value < option.values.size and move.next < outlooks.size
  }
}

// One of the moves has the combination's value for the option, and its outlook allows the rest.
spec fn Rulebook.has_move_for(
  self,
  moves: [Move],
  outlooks: [Outlook],
  combination: [Size],
  option: Int,
) -> Bool {
  any move in moves {
    combination.get(option) == move.value
      and outlooks.get(move.next) is some(next)
      and @allows(next, combination, option + 1)
  }
}

// A combination passes an outlook exactly when it has one of its moves, and passes where that
// leads.
spec fn Rulebook.is_step(self, step: Step, outlooks: [Outlook], option: Size) -> Bool {
  option < @product.options.size
    and step.moves.size == outlooks.size
    and every at, moves in step.moves {
      are_moves(moves, @product.options[option], step.outlooks) and every combination: Combination {
        if is_combination_of(@product, combination) {
          @passes(outlooks[at], combination, option) == any move in moves {
            move.value == combination[option]
              and @passes(step.outlooks[move.next], combination, option + 1)
          }
        }
      }
    }
}

spec fn Starts.has(self, start: [Size], outlook: OutlookId) -> Bool {
  any at, each in @choices { each == start and @outlook_ids.get(at) == outlook }
}

spec fn Starts.leads_to(self, moves: [List<Move>], longer: [Size], next: OutlookId) -> Bool {
  any at, start in @choices {
    @outlook_ids.get(at) is some(outlook)
      and moves.get(outlook) is some(listed)
      and any move in listed { longer == start + [move.value] and next == move.next }
  }
}

// They're the first `count` choices of everything that's sold, and their outlooks tell what is.
spec fn Starts.cover(self, rules: Rulebook, outlooks: [Outlook], count: Size) -> Bool {
  @outlook_ids.size == @choices.size
    and count <= rules.product.options.size
    and @choices.all_distinct(start => start)
    and (every at in @outlook_ids { at < outlooks.size })
    and (every start in @choices { start.size == count and is_offered(rules.product, start) })
    and every combination: Combination {
      if is_combination_of(rules.product, combination) {
        is_sold(rules.product, combination) == any at, start in @choices {
          start == combination[..count]
            and rules.passes(outlooks[@outlook_ids[at]], combination, count)
        }
      }
    }
}
