part of proved

// The sum of the first few magnitudes.
spec fn size_of(values: [Int], count: Int) -> Int {
  claim result >= 0

  if 0 < count <= values.size {
    size_of(values, count - 1) + max(values[count - 1], -values[count - 1])
  } else {
    0
  }
}

proof fn size_shrinks(values: [Int], before: [Int], count: Int) {
  require values.size == before.size, 0 <= count <= values.size
  require every i, value in values {
    value == before[i] or max(value, -value) < max(before[i], -before[i])
  }

  claim size_of(values, count) <= size_of(before, count)
  claim if any i in 0..count { values[i] != before[i] } {
    size_of(values, count) < size_of(before, count)
  }

  if count > 0 { size_shrinks(values, before, count - 1) }
}

// How a sum changes if a message is added, or one of them starts or stops being counted.
proof fn one_changes(
  messages: [List<u8>],
  counted: [Bool],
  messages_before: [List<u8>],
  counted_before: [Bool],
  sequence: Int,
) {
  require messages_before.is_prefix_of(messages), counted.size == messages.size
  require counted_before.size == messages_before.size
  require every i, is_counted in counted { i == sequence or counted_before.get(i) == is_counted }

  spec bytes = messages.get(sequence) else []
  spec change = Int(counted.get(sequence) else false) - Int(counted_before.get(sequence) else false)

  claim every position in 0..1 << 56 {
    sum_at(messages, counted, position, messages.size)
      == sum_at(messages_before, counted_before, position, messages_before.size)
        + change * amount_in(bytes, position)
  } by {
    prove every n in 0..messages.size + 1 {
      sum_at(messages, counted, position, n)
        == sum_at(messages_before, counted_before, position, min(n, messages_before.size))
          + if 0 <= sequence < n { change * amount_in(bytes, position) } else { 0 }
    }
  }
}

// A sum of the first few messages doesn't depend on the later ones.
proof fn same_start(
  messages: [List<u8>],
  counted: [Bool],
  messages_before: [List<u8>],
  counted_before: [Bool],
  count: Int,
) {
  require messages_before.is_prefix_of(messages), counted_before.is_prefix_of(counted)
  require count <= min(messages_before.size, counted_before.size)

  claim every position in 0..1 << 56 {
    sum_at(messages, counted, position, count)
      == sum_at(messages_before, counted_before, position, count)
  }

  if count > 0 {
    same_start(messages, counted, messages_before, counted_before, count - 1)
  }
}

proof fn sums_add(messages: [List<u8>], both: [Bool], one: [Bool], other: [Bool]) {
  spec count = messages.size

  require both.size == count, one.size == count, other.size == count
  require every k in 0..count { Int(both[k]) == Int(one[k]) + Int(other[k]) }

  claim every position in 0..1 << 56 {
    sum_at(messages, both, position, count)
      == sum_at(messages, one, position, count) + sum_at(messages, other, position, count)
  } by {
    prove every n in 0..count + 1 {
      sum_at(messages, both, position, n)
        == sum_at(messages, one, position, n) + sum_at(messages, other, position, n)
    }
  }
}

proof fn rest_is_counted(messages: [List<u8>], counted: [Bool], first: Int) {
  spec count = messages.size

  require counted.size == count, 0 <= first <= count, every k in first..count { counted[k] }

  claim every position in 0..1 << 56 {
    sum_at(messages, counted, position, count)
      == sum_at(messages, counted, position, first) + sum_from(messages, first, position, count)
  }
}
