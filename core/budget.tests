import random
import ./plain
import ./samples { Shape, first_by_position, listed, ranked, sample_vector }
import ./wire { MessageId }
import ./section
import ./vector { Entry }

fn header_for(values: [Int]) -> Header {
  Header { id: MessageId { sender: 1 << 40, sequence: 0 }, dimension: values.size }
}

fn choose(
  values: [Int],
  header: Header,
  precision: Precision,
  limit: Size,
  likely: Density = density.typical,
) -> List<Entry> {
  var guess = likely
  chosen = Budget { header, precision, limit }.choose(values, edit guess) else return []
  positions = chosen.shares.flat_map(share => listed(share.positions))
  positions.map(position => Entry { position, value: values[position] })
}

// The size of the real message that has the first `count` of the ranked entries.
fn real_size(values: [Int], order: [Entry], count: Size, precision: Precision) -> Int {
  plain.encode(header_for(values), first_by_position(order, count), precision).size
}

test "signs don't matter, zeros are left out, and a tie goes to the lower position" {
  values = [3, 0, -9, -3, 5, 3].map(value => value * 1000)
  for (count, positions) in [(3, [0, 2, 4].list()), (5, [0, 2, 3, 4, 5].list())] {
    limit = real_size(values, ranked(values), count, 16)
    expect choose(values, header_for(values), 16, limit).map(entry => Int(entry.position))
      == positions
  }
}

test "it agrees with trying every count" (values: List<Int>, precision: Precision, limit: u8) {
  order = ranked(values)
  var best = 0
  for count in 1..=order.size {
    if real_size(values, order, count, precision) <= limit { best = count }
  }

  if best == 0 and not order.is_empty() {
    expect choose(values, header_for(values), precision, limit) fails LimitTooSmall { needed }
      and needed == real_size(values, order, 1, precision)
  } else {
    expect choose(values, header_for(values), precision, limit) == first_by_position(order, best)
  }
}

test "in a long vector, the largest entries fit, and one more wouldn't" {
  values = sample_vector(each(Shape.all), 2 * section.full_length + 900, 3)
  order = ranked(values)
  for (limit, precision) in [(30, 4), (1400, 1), (1400, 16), (9000, 4), (200_000, 4)] {
    chosen = choose(values, header_for(values), precision, limit)
    expect chosen == first_by_position(order, chosen.size)
    expect real_size(values, order, chosen.size, precision) <= limit
    if chosen.size < order.size {
      expect real_size(values, order, chosen.size + 1, precision) > limit
    }
  }
}

test "the size stays exact, and never grows, as entries are dropped" {
  values = sample_vector(each(Shape.all), 3 * section.full_length, 4)
  order = ranked(values).first_items(100)
  var few = List.filled(values.size, 0)
  for entry in order { few[entry.position] = entry.value }
  shortlist = select.shortlist(few, floor.lowest)
  sizes = List.filled_by(order.size, i => real_size(values, order, i + 1, 4))
  expect sizes.is_sorted()
  for limit in sizes[0]..=sizes[sizes.size - 1] {
    allowed = Budget { header: header_for(values), precision: 4, limit }
    var drafted = Draft(shortlist, 0, few)
    fitted = allowed.cut(edit drafted, shortlist, few, 0)
    expect drafted.count == sizes.count(size => size <= limit)
    expect allowed.size_of(drafted, fitted) == sizes[drafted.count - 1]
  }
}

test "a wrong idea of the density doesn't change what's chosen" {
  values = sample_vector(each(Shape.all), 6000, 5)
  likely = each(
    Density { entries: 1, section_bits: 368, width: 21 },
    Density { entries: 600, section_bits: 4200, width: 0 },
    Density { entries: 4, section_bits: 4, width: 0 },
  )
  header = header_for(values)
  expect choose(values, header, 4, 900, likely) == choose(values, header, 4, 900)
}

test "a misleading sample doesn't change the answer" {
  sampled = each(1_000_000, 0)
  var values = List.filled_by(10_000, i => i)
  for row in 0..100 {
    for k in 0..8 {
      values[floor.row_start(row, 100) + k] = sampled * (8 * row + k)
    }
  }

  header = header_for(values)
  expect choose(values, header, 4, 400) == plain.choose(values, header, 4, 400)
}

test "a sample that overrates near ties doesn't leave the message short" {
  var values = List.filled_by(40_000, i => if i % 4 == 0 { 1 } else { (1 << 40) + i })
  for row in 0..200 {
    for k in 0..8 {
      values[floor.row_start(row, 200) + k] = (1 << 40) + 50_000 + 8 * row + k
    }
  }

  header = header_for(values)
  expect choose(values, header, 4, 7000) == plain.choose(values, header, 4, 7000)
}

test "the largest limit takes everything" {
  expect choose([1, 0, -2], header_for([1, 0, -2]), 4, 1 << 56).size == 2
}

// Dropping an entry moves the rest of its section, and everything else is a few passes. So the
// number of drops says whether the time is linear, without a clock. A floor can't divide the ties
// in one section, but they go from its end.
fn choose_with_few_drops(
  values: [Int],
  precision: Precision,
  limit: Size,
  likely: Density,
) -> List<Entry> {
  tested claim Draft.drop.calls.size <= values.size / 8 + section.full_length

  choose(values, header_for(values), precision, limit, likely)
}

test "steps of nearly one size aren't dropped one by one" {
  var rng = random.new(1)
  values = List.filled_by(140_000, _ => 1_000_000_000 - rng.below(100_000))
  expect choose_with_few_drops(values, 4, 28_000, density.typical).size > 0
}

// Values in a few bands, each anywhere from exact ties to as wide as the space between bands.
fn banded_vector(size: Size, edit rng: random.Rng) -> List<Int> {
  unit = rng.between(1 << 30, 1 << 31)
  bands = rng.between(1, 3)
  spread = 1 << rng.below(31)
  period = [1, 1000, section.full_length, size][rng.below(4)]
  List.filled_by(size, i => {
    within = if period == 1 { rng.below(spread) } else { i % period * spread / period }
    (2 * rng.below(2) - 1) * (unit * rng.between(1, bands) + within)
  })
}

test "however close the values are, the message is full after few drops" (seed: Int) {
  set_time_limit(120s)
  var rng = random.new(seed)
  values = banded_vector(rng.between(80_000, 140_000), edit rng)
  precision = rng.between(1, 16)
  limit = rng.between(46, values.size / 3)
  likely = Density { entries: 1, section_bits: rng.between(1, 12), width: rng.below(4) }
  chosen = choose_with_few_drops(values, precision, limit, likely)
  order = ranked(values)
  expect chosen == first_by_position(order, chosen.size)
  expect chosen.size == order.size or real_size(values, order, chosen.size + 1, precision) > limit
}
