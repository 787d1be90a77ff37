import cursor/low_bits

type Narrow = Int where 1 <= it <= 32

test "writers that are joined match one plain writer" (groups: List<List<(Int, Narrow)>>) {
  var joined = Writer([7]), model = low_bits.Writer.append_to([7])
  for fields in groups {
    var writer = Writer()
    for (value, width) in fields {
      writer.put(value, width)
      model.put(value, width)
    }

    joined.append(writer)
  }

  expect joined.finish() == model.finish()
}

test "fields of one width match a plain writer" (lead: Narrow, numbers: List<u32>, width: Narrow) {
  fields = numbers.map(number => number >> (32 - width))
  var writer = Writer(), model = low_bits.Writer.new()
  writer.put(-1, lead)
  writer.reserve(fields.size * width)
  expect writer.put_groups(fields.size, 1, (i, _) => (u64(fields[i]), Int(width))) == fields.size
  model.put(-1, lead)
  for field in fields { model.put(field, width) }
  expect writer.finish() == model.finish()
}
