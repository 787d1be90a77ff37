// How the benchmarks read their arguments, and sum up their times.

pub fn size_of(argument: [u8]) -> Size? { Size.of(try argument.to_int()) }

pub fn median_ms(times: [Duration]) -> F64 {
  times.sorted()[times.size / 2].float_seconds() * 1000.0
}
