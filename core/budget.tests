import ./plain
import ./samples { Shape, first_by_position, ranked, sample_vector }
import ./wire { MessageId }

fn header_for(values: [Int]) -> Header {
  Header { id: MessageId { sender: 1 << 40, sequence: 0 }, dimension: values.size }
}

// The size of the real message that has the first `count` of the ranked entries.
fn real_size(values: [Int], order: [Entry], count: Size, precision: Precision) -> Int {
  plain.encode(header_for(values), first_by_position(order, count), precision).size
}

test "it agrees with trying every count" (values: List<Int>, precision: Precision, limit: u8) {
  order = ranked(values)
  var best = 0
  for count in 1..=order.size {
    if real_size(values, order, count, precision) <= limit { best = count }
  }

  if best == 0 and not order.is_empty() {
    expect choose(values, header_for(values), precision, limit) fails LimitTooSmall { needed }
      and needed == real_size(values, order, 1, precision)
  } else {
    expect choose(values, header_for(values), precision, limit) == first_by_position(order, best)
  }
}

test "in a long vector, the largest entries fit, and one more wouldn't" {
  values = sample_vector(each(Shape.all), 2 * section.full_length + 900, 3)
  order = ranked(values)
  for (limit, precision) in [(30, 4), (1400, 1), (1400, 16), (9000, 4), (200_000, 4)] {
    chosen = choose(values, header_for(values), precision, limit)
    expect chosen == first_by_position(order, chosen.size)
    expect real_size(values, order, chosen.size, precision) <= limit
    if chosen.size < order.size {
      expect real_size(values, order, chosen.size + 1, precision) > limit
    }
  }
}

test "the size stays exact, and never grows, as entries are dropped" {
  values = sample_vector(each(Shape.all), 3 * section.full_length, 4)
  order = ranked(values).first_items(100)
  draft = Draft(first_by_position(order, order.size), header_for(values), 4)
  sizes = List.filled_by(order.size, i => real_size(values, order, i + 1, 4))
  expect sizes.is_sorted() and draft.size() == sizes.last()
  for limit in sizes[0]..draft.size() {
    expect draft.cut_to(limit).size == sizes.count(size => size <= limit)
  }
}

test "a wrong idea of the density doesn't change what's chosen" {
  values = sample_vector(each(Shape.all), 6000, 5)
  likely = each(Density { entries: 1, bytes: 46 }, Density { entries: 4, bytes: 1 })
  header = header_for(values)
  expect choose(values, header, 4, 900, likely) == choose(values, header, 4, 900)
}

test "the largest limit takes everything" {
  expect choose([1, 0, -2], header_for([1, 0, -2]), 4, 1 << 56).size == 2
}
