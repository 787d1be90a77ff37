part of wire

proof fn number_has_size(number: Int) {
  require 0 <= number < 1 << 64

  spec size = leb128.encoding(number).size

  claim 1 <= size <= 10
    and number < 1 << (7 * size)
    and (size == 1 or number >= 1 << (7 * size - 7))

  if number >= 128 {
    number_has_size(number / 128)
    prove size <= 10 and 1 << (7 * size - 7) <= number < 1 << (7 * size) by {
      cases leb128.encoding(number / 128).size
    }
  }
}

pub proof fn one_entry_fits(header: Header, section_bits: Int, width: Int) {
  require header.dimension <= 1 << 48, section_bits <= 54, width <= max_level_width

  claim size_of(header, 1, section_bits, width) <= max_size_of_one

  number_has_size(Int(header.id.sender))
  number_has_size(header.id.sequence)
  number_has_size(header.dimension)
  prove leb128.encoding(header.id.sequence).size <= 9
    and leb128.encoding(header.dimension).size <= 7
}
