// The bits that `encode` gives a message, and the proof that the format reads them back.

part of wire

// A section that has entries, with their values before rounding.
pub spec data Section { start: Int, offsets: List<u16>, coding: Int, held: List<Int> }

// Whether the sections can be written, and start in order in the range from `from` to `to`.
pub spec fn are_in_order(
  sections: [Section],
  from: Int,
  to: Int,
  dimension: Int,
  scale: Scale,
) -> Bool {
  every i, each in sections {
    from <= each.start < to
      and each.is_for(dimension, scale)
      and every earlier in 0..i { sections[earlier].start < each.start }
  }
}

pub spec fn Section.is_for(self, dimension: Int, scale: Scale) -> Bool {
  0 <= @start < dimension
    and @start % section.full_length == 0
    and 0 < @offsets.size == @held.size
    and section.are_rising(@offsets, min(dimension - @start, section.full_length))
    and 0 <= @coding < 16
    and every value in @held { scale.fits(value) }
}

pub spec fn listed_in(parts: [Part]) -> List<Section> { parts.flat_map(part => part.listed) }

pub spec fn Section.positions(self) -> List<Int> {
  format.shifted(section.widened(@offsets), @start)
}

pub spec fn positions_of(sections: [Section]) -> List<Int> {
  sections.flat_map(each => each.positions())
}

pub spec fn held_in(sections: [Section]) -> List<Int> { sections.flat_map(each => each.held) }

pub spec fn are_rounded(found: Entries, sections: [Section], precision: Precision) -> Bool {
  found.positions == positions_of(sections)
    and found.values.size == held_in(sections).size
    and every i, value in held_in(sections) {
      fits_in_int(value) and found.values[i] == rounded(value, precision)
    }
}

spec fn scale_bits(scale: Scale) -> List<Int> {
  field(u64(scale.precision - 1), precision_width)
    + field(u64(scale.base), max_level_width)
    + field(u64(scale.width), width_width)
}

pub spec fn section_bits(start: Int, offsets: [u16], coding: Int, dimension: Size) -> List<Int> {
  opaque
  if not 0 <= start < dimension { return [] }
  field(u64(start / section.full_length), format.index_width(dimension))
    + section.bits_of(offsets, coding, min(dimension - start, section.full_length))
}

pub spec fn bits_of(sections: [Section], dimension: Size) -> List<Int> {
  sections.flat_map(each => section_bits(each.start, each.offsets, each.coding, dimension))
}

pub spec fn code_bits(value: Int, scale: Scale) -> List<Int> {
  opaque

  claim result.size == scale.width + 1

  field(if fits_in_int(value) { scale.code_of(value) } else { 0 }, scale.width + 1)
}

pub spec fn codes_of(values: [Int], scale: Scale) -> List<Int> {
  claim result.size == values.size * (scale.width + 1) by { codes_have_size(values, scale) }

  values.flat_map(value => code_bits(value, scale))
}

proof fn codes_have_size(values: [Int], scale: Scale) {
  claim values.flat_map(value => code_bits(value, scale)).size == values.size * (scale.width + 1)

  if values.size > 0 { codes_have_size(values[..values.size - 1], scale) }
}

spec fn body_bits(sections: [Section], dimension: Size, scale: Scale, padding: Int) -> List<Int> {
  scale_bits(scale)
    + bits_of(sections, dimension)
    + codes_of(held_in(sections), scale)
    + field(0, padding)
}

pub proof fn sections_join(first: [Section], second: [Section], dimension: Size, scale: Scale) {
  claim positions_of(first + second) == positions_of(first) + positions_of(second)
  claim held_in(first + second) == held_in(first) + held_in(second)
  claim bits_of(first + second, dimension) == bits_of(first, dimension) + bits_of(second, dimension)
  claim codes_of(held_in(first + second), scale)
    == codes_of(held_in(first), scale) + codes_of(held_in(second), scale)
}

proof fn parts_add_up(parts: [Part], dimension: Size, scale: Scale) {
  require every part in parts { part.is_for(dimension, scale) }

  spec all = listed_in(parts)

  claim parts.sum(part => part.count) == positions_of(all).size
  claim parts.flat_map(part => part.sections.bits()) == bits_of(all, dimension)
  claim parts.flat_map(part => part.codes.bits()) == codes_of(held_in(all), scale)
  claim parts.sum(part => part.sections.size) == bits_of(all, dimension).size
  claim parts.sum(part => part.codes.size) == codes_of(held_in(all), scale).size

  if parts.last() is some(last) {
    parts_add_up(parts[..parts.size - 1], dimension, scale)
    sections_join(listed_in(parts[..parts.size - 1]), last.listed, dimension, scale)
  }
}

proof fn values_fit(sections: [Section], dimension: Int, scale: Scale) {
  require every each in sections { each.is_for(dimension, scale) }

  claim held_in(sections).size == positions_of(sections).size
  claim every value in held_in(sections) { scale.fits(value) }

  if sections.size > 0 { values_fit(sections[..sections.size - 1], dimension, scale) }
}

proof fn sections_read_back(
  body: [u8],
  at: Int,
  sections: [Section],
  least: Int,
  dimension: Size,
  scale: Scale,
) {
  require are_in_order(sections, least, dimension, dimension, scale)
  require has_at(body, at, bits_of(sections, dimension))
  decreases sections.size

  claim format.sections_at(body, at, positions_of(sections).size, least, dimension) is some(found)
    and found.positions == positions_of(sections)
    and found.end == at + bits_of(sections, dimension).size

  unfold format.sections_at(body, at, positions_of(sections).size, least, dimension)
  if sections.first() is some(first) {
    rest = sections[1..]
    length = min(dimension - first.start, section.full_length)
    index = u64(first.start / section.full_length)
    width = format.index_width(dimension)
    first_bits = section_bits(first.start, first.offsets, first.coding, dimension)
    sections_join([first], rest, dimension, scale)
    prove positions_of([first]) == first.positions() and bits_of([first], dimension) == first_bits
    bits.has_both(body, at, first_bits, bits_of(rest, dimension))
    bits.field_reads_back(body, at, index, width)
    section.reads_back(body, at + width, first.offsets, first.coding, length)
    sections_read_back(
      body,
      at + first_bits.size,
      rest,
      first.start + section.full_length,
      dimension,
      scale,
    )
  }
}

proof fn codes_read_back(body: [u8], at: Int, values: [Int], scale: Scale) {
  require scale == format.scale_of(body), has_at(body, at, codes_of(values, scale))
  require every value in values { scale.fits(value) }

  claim every i, value in values {
    fits_in_int(value)
      and scale.has_value(format.code_at(body, at, i))
      and scale.value_of(format.code_at(body, at, i)) == rounded(value, scale.precision)
  }

  if values.last() is some(last) {
    earlier = values[..values.size - 1]
    codes_read_back(body, at, earlier, scale)
    unfold scale.fits(last)
    scale.code_has_value(last)
    bits.field_reads_back(
      body,
      at + earlier.size * (scale.width + 1),
      scale.code_of(last),
      scale.width + 1,
    )
  }
}

proof fn scale_reads_back(body: [u8], scale: Scale) {
  require has_at(body, 0, scale_bits(scale))

  claim format.scale_of(body) == scale

  bits.field_reads_back(body, 0, u64(scale.precision - 1), precision_width)
  bits.field_reads_back(body, precision_width, u64(scale.base), max_level_width)
  bits.field_reads_back(body, precision_width + max_level_width, u64(scale.width), width_width)
}

proof fn body_reads_back(
  body: [u8],
  sections: [Section],
  dimension: Size,
  scale: Scale,
  padding: Int,
) {
  spec all = body_bits(sections, dimension, scale, padding)

  require are_in_order(sections, 0, dimension, dimension, scale), 0 <= padding < 8
  require has_at(body, 0, all), all.size == 8 * body.size

  claim format.entries_of(body, positions_of(sections).size, dimension) is some(found)
    and are_rounded(found, sections, scale.precision)

  positions = bits_of(sections, dimension)
  values_fit(sections, dimension, scale)
  scale_reads_back(body, scale)
  sections_read_back(body, scale_width, sections, 0, dimension, scale)
  codes_read_back(body, scale_width + positions.size, held_in(sections), scale)
  bits.field_reads_back(body, all.size - padding, 0, padding)
  unfold format.entries_of(body, positions_of(sections).size, dimension)
}

proof fn header_reads_back(bytes: [u8], header: Header, count: Size, body: [u8]) {
  require frame.is_sealed(bytes, :message), frame.inside(bytes) == numbers_of(header, count) + body

  claim header.is_on(bytes)
    and format.count_in(bytes) == count
    and format.after_numbers(bytes, 4) == body

  from_count = leb128.encoding(count) + body
  from_dimension = leb128.encoding(header.dimension) + from_count
  format.number_reads_back(header.id.sender, leb128.encoding(header.id.sequence) + from_dimension)
  format.number_reads_back(u64(header.id.sequence), from_dimension)
  format.number_reads_back(u64(header.dimension), from_count)
  format.number_reads_back(u64(count), body)
}

proof fn number_has_size(number: Int) {
  require 0 <= number < 1 << 64

  spec size = leb128.encoding(number).size

  claim 1 <= size <= 10
    and number < 1 << (7 * size)
    and (size == 1 or number >= 1 << (7 * size - 7))

  if number >= 128 { number_has_size(number / 128) }
}

pub proof fn one_entry_fits(header: Header, section_bits: Int, width: Int) {
  require header.dimension <= 1 << 48, section_bits <= 54, width <= max_level_width

  claim size_of(header, 1, section_bits, width) <= max_size_of_one

  number_has_size(Int(header.id.sender))
}
