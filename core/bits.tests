import cursor/low_bits

type Narrow = Int where 1 <= it <= 32

test "writers that are joined match one plain writer" (groups: List<List<(Int, Narrow)>>) {
  var joined = Writer([7]), model = low_bits.Writer.append_to([7])
  for fields in groups {
    var writer = Writer()
    for (value, width) in fields {
      writer.put(value, width)
      model.put(value, width)
    }

    joined.append(writer)
  }

  expect joined.finish() == model.finish()
}

test "fields of one width match a plain writer" (lead: Narrow, numbers: List<u32>, width: Narrow) {
  fields = numbers.map(number => number >> (32 - width))
  var writer = Writer(), model = low_bits.Writer.new()
  writer.put(-1, lead)
  writer.reserve(fields.size * width)
  var last = writer.last_byte()
  for number in fields { writer.put_reserved(edit last, number, width) }
  model.put(-1, lead)
  for number in fields { model.put(number, width) }
  expect writer.finish() == model.finish()
}
