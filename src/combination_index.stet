// Finds whether any of a great many combinations has some values, without looking at each of them.
import bitset { BitSet }
import ./partial_looks { has_values }

// A block is passed over at a glance if it lacks one of the values, as most do.
const block_size = 4096

// A value is filed as two digits in this base. With a set for each value, an option that has
// thousands of them would take more memory than the combinations do.
const base = 64

// For each digit, the positions that have it.
type Holders = List<BitSet>

spec fn holds(holders: Holders, digit: Int, at: Int) -> Bool {
  holders.get(digit) is some(positions) and positions.has(at)
}

fn holders_of(digits: [Size]) -> Holders {
  claim every digit: Size {
    every at: Size { holds(result, digit, at) == (digits.get(at) == digit) }
  }

  var holders: Holders = []
  for at, digit in digits {
    if digit >= holders.size { holders.grow_to(digit + 1, BitSet.new()) }
    holders[digit].add(at)
  }

  holders
}

// One option's value in each of a block's combinations.
type Column { high: Holders, low: Holders }

spec fn Column.has(self, at: Int, value: Size) -> Bool {
  holds(@high, value / base, at) and holds(@low, value % base, at)
}

fn Column.new(values: [Size]) -> Column {
  claim every value: Size {
    every at: Size { result.has(at, value) == (values.get(at) == value) }
  }

  Column {
    high: holders_of(values.map(value => value / base)),
    low: holders_of(values.map(value => value % base)),
  }
}

fn Column.lacks(self, value: Size) -> Bool {
  claim if result {
    every at: Size { not @has(at, value) }
  }

  high = @high.get(value / base) else return true
  low = @low.get(value % base) else return true
  not low.has_any(high)
}

// It has a column for each option.
type Block { size: Size, columns: List<Column> }

spec fn Block.has(self, at: Int, option: Size, value: Size) -> Bool {
  @columns.get(option) is some(column) and column.has(at, value)
}

spec fn Block.matches(self, options: [Size], values: [Size]) -> Bool {
  values.size == options.size and any at in 0..@size {
    every turn, option in options { @has(at, option, values[turn]) }
  }
}

fn Block.new(combinations: [[Size]], option_count: Size) -> Block {
  proved require every combination in combinations { combination.size == option_count }
  claim every options: List<Size> {
    every values: List<Size> {
      result.matches(options, values)
        == any combination in combinations { has_values(combination, options, values) }
    }
  }

  columns = List.filled_by(
    option_count,
    option => Column(combinations.map(combination => combination[option])),
  )
  Block { size: combinations.size, columns }
}

fn Block.finds(self, options: [Size], values: [Size]) -> Bool {
  require values.size == options.size
  claim result == @matches(options, values)

  for turn, option in options {
    if @columns[option].lacks(values[turn]) { return false }
  }

  var left = BitSet.new().complement(@size)
  for turn, option in options {
    invariant every at: Int {
      left.has(at)
        == (0 <= at < @size and every done in 0..turn { @has(at, options[done], values[done]) })
    }

    left.retain_all(@columns[option].high[values[turn] / base])
    left.retain_all(@columns[option].low[values[turn] % base])
  }

  left.first_from(0) is not none
}

pub type CombinationIndex { blocks: List<Block> }

pub spec fn CombinationIndex.matches(self, options: [Size], values: [Size]) -> Bool {
  any block in @blocks { block.matches(options, values) }
}

pub fn CombinationIndex.new(combinations: [[Size]], option_count: Size) -> CombinationIndex {
  proved require every combination in combinations { combination.size == option_count }
  claim every options: List<Size> {
    every values: List<Size> {
      result.matches(options, values)
        == any combination in combinations { has_values(combination, options, values) }
    }
  }

  var blocks = List<Block>(), done = 0
  while done < combinations.size {
    end = min(done + block_size, combinations.size)
    blocks.push(Block(combinations[done..end], option_count))
    done = end
  }

  CombinationIndex { blocks }
}

// Whether one of the combinations has these values for these options.
pub fn CombinationIndex.finds(self, options: [Size], values: [Size]) -> Bool {
  claim result == @matches(options, values)

  @blocks.any(block => block.finds(options, values))
}
