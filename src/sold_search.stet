// Lists the combinations that a product sells, by choosing one option at a time.
//
// A *start* is a way to choose the first few options. Its *outlook* is what that means for the
// options that are still to be chosen. Millions of starts may share a few outlooks, so the rules
// are applied once for each outlook, to find its *moves*: the values that may be chosen next, and
// the outlook that each leads to. Every start is then continued by its outlook's moves.
//
// An exclusion that names several options is *waiting*, and in no outlook, until the first of them
// is chosen. If that choice meets it, it has an *effect* on the outlook. While it has two options
// or more to come, it's *watched*. With just one, it *closes* those of that option's values that
// would meet it. An exclusion that names only one option closes its values from the outset.
//
// Say that a sofa has a fabric, legs and a layout, and that A excludes velvet on steel, and B
// excludes a corner in leather on oak. Both are waiting at first.
//
//   Starts           Their outlook                    Its moves
//   (nothing yet)    all is open                      linen, velvet, leather
//
//   linen            all is open                      oak, steel
//   velvet           A has closed steel               oak
//   leather          all is open, and B is watched    oak, steel
//
//   linen, oak       all is open                      straight, corner
//   linen, steel       (the same one)
//   velvet, oak        (the same one)
//   leather, steel     (the same one)
//   leather, oak     B has closed corner              straight
//
// So the last five starts need just two outlooks, and their moves give the nine that are sold.
part sold_search_specs

import bitset { BitSet }
import ./product {
  Combination, Exclusion, Option, Product, is_combination_of, is_offered, is_sold, lists_all_sold,
  meets, meets_all,
}

// Returns them in the catalog's order. A choice is dropped as soon as it breaks a rule or leaves a
// later option with no value, so the combinations that begin with it are never tried.
pub fn sold_combinations(product: Product) -> List<Combination> {
  claim lists_all_sold(product, result)

  rules = Rulebook(product)
  var outlooks: List<Outlook> = [rules.first_outlook()]
  var starts = Starts { choices: [[]], outlook_ids: [0] }
  for option in 0..product.options.size {
    invariant starts.cover(rules, outlooks, option)

    step = rules.step(outlooks, option)
    starts = starts.continued(step.moves)
    outlooks = take step.outlooks
  }

  take starts.choices
}

// Each start's choices, and at the same position its outlook. They're two lists so that the last
// `choices` can be returned as it is, without making a second list of millions.
data Starts { choices: List<Combination> = [], outlook_ids: List<OutlookId> = [] }

// Continues each start with each of its outlook's moves.
fn Starts.continued(self, moves: [List<Move>]) -> Starts {
  proved require @outlook_ids.size == @choices.size and every at in @outlook_ids { at < moves.size }
  proved require @choices.all_distinct(start => start)
    and every start in @choices { start.size == @choices[0].size }
  proved require every each in moves { each.all_distinct(move => move.value) }
  claim result.outlook_ids.size == result.choices.size
    and result.choices.all_distinct(start => start)
  claim every at, longer in result.choices { @leads_to(moves, longer, result.outlook_ids[at]) }
  claim every at, start in @choices {
    every move in moves[@outlook_ids[at]] { result.has(start + [move.value], move.next) }
  }

  var continued = Starts {}
  for at, start in @choices {
    listed = moves[@outlook_ids[at]]
    for done, move in listed {
      invariant every earlier in continued.choices {
        earlier.size == start.size + 1
          and (@choices[..at].has(earlier[..start.size])
            or earlier[..start.size] == start
              and listed[..done].any(each => each.value == earlier[start.size]))
      }

      continued.choices.push(start + [move.value])
      continued.outlook_ids.push(move.next)
    }
  }

  continued
}

// ## Outlooks, and the effects of exclusions on them

// A position in the list of the outlooks that there are once some option is chosen.
type OutlookId = Size

// `open` has the numbers of the later values that aren't ruled out yet. `watched` has the positions
// of the exclusions that are met so far, and that still depend on two options or more.
type Outlook { open: BitSet, watched: List<Size> }

// What some exclusions add to an outlook, once they're met so far.
type Effect { closed: BitSet = BitSet.new(), watched: List<Size> = [] }

// It numbers all of a product's values, each option's from its base. The last option's come first,
// so that the sets get shorter as options are chosen.
type Rulebook { product: read Product, bases: List<Size> }
  claim @bases.size == @product.options.size
  claim every option, base in @bases {
    every later in option + 1..@bases.size {
      @bases[later] + @product.options[later].values.size <= base
    }
  }

fn Rulebook.new(product: Product) -> Rulebook {
  claim identical(result.product, product)

  var bases = List.filled(product.options.size, Size(0)), count: Size = 0
  for option in reverse 0..product.options.size {
    invariant bases.size == product.options.size and every done in option..bases.size {
      bases[done] + product.options[done].values.size <= count
        and every later in done + 1..bases.size {
          bases[later] + product.options[later].values.size <= bases[done]
        }
    }

    bases[option] = count
    count += product.options[option].values.size
  }

  Rulebook { product, bases }
}

fn Effect.add(edit self, other: Effect) {
  @closed.add_all(other.closed)
  @watched.extend(other.watched)
}

fn Outlook.apply(edit self, effect: Effect) {
  @open.remove_all(effect.closed)
  @watched.extend(effect.watched)
}

// The option's values that meet the exclusion's conditions on it.
fn Rulebook.values_meeting(self, exclusion: Exclusion, option: Size) -> List<Size> {
  require option < @product.options.size
  claim any condition in exclusion.conditions { condition.option == option }
  claim every value: Size {
    result.has(value)
      == (value < @product.options[option].values.size and fits(exclusion, option, value))
  }

  first = exclusion.conditions.find_where(condition => condition.option == option)
    else panic("the exclusion names the option")
  others = exclusion.conditions[first + 1..]
  exclusion.conditions[first].values.keys().filter(value => {
    value < @product.options[option].values.size
      and others.all(other => other.option != option or other.values.has(value))
  })
}

// The effect of an exclusion that's met by the options before `from`.
fn Rulebook.effect_of(self, at: Size, from: Size) -> Effect {
  require at < @product.exclusions.size
  claim any condition in @product.exclusions[at].conditions { condition.option >= from }
  claim every combination: Combination {
    if is_combination_of(@product, combination) {
      @rules_out(result, combination, from)
        == meets_rest(combination, @product.exclusions[at], from)
    }
  }

  exclusion = @product.exclusions[at]
  option = exclusion.conditions.first_where(condition => condition.option >= from)?.option
    else panic("an exclusion is settled while it still has an option to come")
  if exclusion.conditions.any(
    condition => condition.option >= from and condition.option != option
  ) {
    return Effect { watched: [at] }
  }

  Effect {
    closed: BitSet.of(@values_meeting(exclusion, option).map(value => @bases[option] + value)),
  }
}

// For each of the option's values, the effect of those of these exclusions that it meets.
fn Rulebook.effects_by_value(self, positions: [Size], option: Size) -> Map<Size, Effect> {
  claim every combination: Combination {
    if is_combination_of(@product, combination) {
      @rules_out_by(result, combination, option) == @meets_any(combination, positions, option)
    }
  }

  var effects = Map<Size, Effect>()
  for done, at in positions {
    invariant every combination: Combination {
      if is_combination_of(@product, combination) {
        @rules_out_by(effects, combination, option)
          == @meets_any(combination, positions[..done], option)
      }
    }

    effect = @effect_of(at, option + 1)
    values = @values_meeting(@product.exclusions[at], option)
    spec before = effects
    for turn, value in values {
      invariant every combination: Combination {
        if is_combination_of(@product, combination) {
          @rules_out_by(effects, combination, option)
            == (@rules_out_by(before, combination, option)
              or values[..turn].has(combination[option])
                and @rules_out(effect, combination, option + 1))
        }
      }

      effects.get_or_insert(value, Effect {}).add(effect)
    }
  }

  effects
}

// Some option from `from` on has no value left.
fn Rulebook.is_dead_end(self, outlook: Outlook, from: Size) -> Bool {
  claim every combination: Combination {
    if result and is_combination_of(@product, combination) {
      not @allows(outlook, combination, from)
    }
  }

  for option in from..@bases.size {
    first = outlook.open.first_from(@bases[option]) else return true
    if first >= @bases[option] + @product.options[option].values.size { return true }
  }

  false
}

// The outlook before anything is chosen.
fn Rulebook.first_outlook(self) -> Outlook {
  claim every combination: Combination {
    if is_combination_of(@product, combination) {
      @passes(result, combination, 0) == is_sold(@product, combination)
    }
  }

  count = if @bases.is_empty() { 0 } else { @bases[0] + @product.options[0].values.size }
  var outlook = Outlook { open: BitSet.new().complement(count), watched: [] }
  for at, exclusion in @product.exclusions {
    invariant every combination: Combination {
      if is_combination_of(@product, combination) {
        @allows(outlook, combination, 0) == every earlier in @product.exclusions[..at] {
          is_waiting(earlier, 0) or not meets_all(combination, earlier.conditions)
        }
      }
    }

    if not exclusion.ties_options() { outlook.apply(@effect_of(at, 0)) }
  }

  outlook
}

// ## From one option's outlooks to the next's

// A value to choose, and the outlook that it leads to.
data Move { value: Size, next: OutlookId }

// `moves` has a list for each outlook before the option, and `outlooks` are those after it.
data Step { moves: List<List<Move>>, outlooks: List<Outlook> }

// Collects the different outlooks that there are once an option is chosen.
type OutlookTable { list: List<Outlook> = [], ids: Map<(List<u64>, List<Size>), OutlookId> = Map() }

fn OutlookTable.id_of(edit self, take outlook: Outlook) -> OutlookId {
  claim result < @list.size and is_alike(@list[result], old outlook)
  claim @list.size >= old @list.size
    and every at, known in old @list { identical(@list[at], known) }

  // Proofs know nothing of a set's key, so the outlook that it finds is compared too.
  at = @ids.get_or_insert((copy outlook.open.key(), outlook.watched), @list.size)
  if @list.get(at) is some(known)
      and known.watched == outlook.watched
      and known.open.has_all(outlook.open)
      and outlook.open.has_all(known.open) {
    return at
  }

  @list.push(outlook)
  @list.size - 1
}

// `of_waiting` has the effects, by value, of the exclusions that were waiting for this option.
// They're the same for every outlook, which the effects of those that it watches aren't.
fn Rulebook.moves_from(
  self,
  outlook: Outlook,
  option: Size,
  of_waiting: Map<Size, Effect>,
  edit after: OutlookTable,
) -> List<Move> {
  proved require option < @product.options.size
  claim are_moves(result, @product.options[option], after.list)
  claim after.list.size >= old after.list.size
    and every at, known in old after.list { identical(after.list[at], known) }
  claim every combination: Combination {
    if is_combination_of(@product, combination) {
      @has_move_for(result, after.list, combination, option)
        == (@allows(outlook, combination, option)
          and not @rules_out_by(of_waiting, combination, option))
    }
  }

  base = @bases[option]
  of_watched = @effects_by_value(
    outlook.watched.filter(at => @product.exclusions[at].has_condition_on(option)),
    option,
  )
  var kept = Outlook {
    open: BitSet.new().complement(base),
    watched: outlook.watched.filter(at => not @product.exclusions[at].has_condition_on(option)),
  }

  kept.open.retain_all(outlook.open)

  prove every combination: Combination {
    if is_combination_of(@product, combination) {
      @allows(outlook, combination, option)
        == (outlook.open.has(base + combination[option])
          and @allows(kept, combination, option + 1)
          and not @rules_out_by(of_watched, combination, option))
    }
  }

  var moves = List<Move>()
  for value in 0..@product.options[option].values.size {
    invariant are_moves(moves, @product.options[option], after.list)
      and every move in moves { move.value < value }
    invariant every combination: Combination {
      if is_combination_of(@product, combination) {
        @has_move_for(moves, after.list, combination, option)
          == (combination[option] < value
            and @allows(outlook, combination, option)
            and not @rules_out_by(of_waiting, combination, option))
      }
    }

    if not outlook.open.has(base + value) { continue }

    var next = copy kept
    if of_watched.get(value) is some(effect) { next.apply(effect) }
    if of_waiting.get(value) is some(effect) { next.apply(effect) }
    prove every combination: Combination {
      if is_combination_of(@product, combination) and combination[option] == value {
        @allows(next, combination, option + 1)
          == (@allows(outlook, combination, option)
            and not @rules_out_by(of_waiting, combination, option))
      }
    }

    if not @is_dead_end(next, option + 1) { moves.push(Move { value, next: after.id_of(next) }) }
  }

  moves
}

// Each outlook's moves are in the order of the option's values, and leave each later option a
// value.
fn Rulebook.step(self, outlooks: [Outlook], option: Size) -> Step {
  proved require option < @product.options.size
  claim @is_step(result, outlooks, option)

  var waiting_for_it = List<Size>()
  for at, exclusion in @product.exclusions {
    invariant every position: Size {
      waiting_for_it.has(position)
        == (position < at
          and is_waiting(@product.exclusions[position], option)
          and not is_waiting(@product.exclusions[position], option + 1))
    }

    if exclusion.ties_options()
        and exclusion.has_condition_on(option)
        and exclusion.conditions.all(condition => condition.option >= option) {
      waiting_for_it.push(at)
    }
  }

  of_waiting = @effects_by_value(waiting_for_it, option)
  var moves = List<List<Move>>(), after = OutlookTable {}
  for done, outlook in outlooks {
    invariant moves.size == done and every at, each in moves {
      are_moves(each, @product.options[option], after.list) and every combination: Combination {
        if is_combination_of(@product, combination) {
          @has_move_for(each, after.list, combination, option)
            == (@allows(outlooks[at], combination, option)
              and not @rules_out_by(of_waiting, combination, option))
        }
      }
    }

    moves.push(@moves_from(outlook, option, of_waiting, edit after))
  }

  Step { moves, outlooks: take after.list }
}
