import cursor/low_bits

type Width = Int where 0 <= it <= 32

test "it reads what a plain writer wrote" (fields: List<(u8, Int, Width)>) {
  var model = low_bits.Writer.new()
  for (zeros, value, width) in fields {
    model.unary(zeros)
    model.put(value, width)
  }

  bytes = model.finish()
  var input = Reader { bytes }
  for (zeros, value, width) in fields {
    expect input.unary() == zeros and input.unsigned(width) == value & ((1 << width) - 1)
  }

  expect input.unsigned(8) fails Damaged {}
}

test "zeros that never end are refused" {
  bytes = List.filled(each(0, 7, 8, 30), u8(0))
  var input = Reader { bytes }
  expect input.unary() fails Damaged {}
}
