// Adds up the squares of vectors of sums without widening them, which is slow.
import ./beam { paired_square }
import ./energy { square, squares_before }

pub const lanes = 32
pub type Vector = [i16; lanes]

// `wrapped` has the low 32 bits of each lane's total, and `coarse` leaves out each term's low 16
// bits. Together they give it exactly, for up to `most_terms`.
pub type Squares { wrapped: Words = [0; 16], coarse: Words = [0; 16] }
type Words = [u32; 16]

const most_terms = 1 << 16

pub fn Squares.new() -> Squares {
  claim result.has_at_most(0) and result.value() == 0

  Squares {}
}

pub spec fn Squares.value(self) -> Int { value_before(@wrapped, @coarse, 16) }

// Whether it's no fuller than this many calls of `add` could have made it.
pub spec fn Squares.has_at_most(self, terms: Int) -> Bool {
  every lane in 0..16 { lane_has_at_most(@wrapped[lane], @coarse[lane], terms) }
}

// What `coarse` has left out.
spec fn remainder(wrapped: u32, coarse: u32) -> Int {
  (Int(wrapped) - 65_536 * Int(coarse)).floor_mod(1 << 32)
}

spec fn lane_value(wrapped: u32, coarse: u32) -> Int {
  65_536 * coarse + remainder(wrapped, coarse)
}

spec fn lane_has_at_most(wrapped: u32, coarse: u32, terms: Int) -> Bool {
  coarse <= 65_535 * terms and remainder(wrapped, coarse) <= 65_535 * terms
}

spec fn value_before(wrapped: Words, coarse: Words, count: Int) -> Int {
  range_list(0, count).sum(lane => lane_value(wrapped.get(lane) else 0, coarse.get(lane) else 0))
}

pub inline fn Squares.add(edit self, first: Vector, second: Vector, terms: ProofOnly<Int>) {
  proved require 0 <= terms < most_terms and @has_at_most(terms)
  proved require every lane in 0..lanes { first[lane] >= -32_767 and second[lane] >= -32_767 }
  claim never panics
  claim @has_at_most(terms + 1)
  claim @value()
    == (old self).value() + squares_before(first, lanes) + squares_before(second, lanes)

  (a, b) = (paired_squares(first), paired_squares(second))
  for lane in 0..16 {
    invariant value_before(@wrapped, @coarse, lane)
      == value_before(old @wrapped, old @coarse, lane)
        + squares_before(first, 2 * lane)
        + squares_before(second, 2 * lane)

    spec before = self
    term = a[lane] +% b[lane]  // Four squares fit in 32 bits.
    proof term_adds(@wrapped[lane], @coarse[lane], term, terms)
    @wrapped[lane] = @wrapped[lane] +% term
    @coarse[lane] = @coarse[lane] +% (term >> 16)
    prove value_before(@wrapped, @coarse, lane) == value_before(before.wrapped, before.coarse, lane)
  }
}

proof fn term_adds(wrapped: u32, coarse: u32, term: u32, terms: Int) {
  require 0 <= terms < most_terms, lane_has_at_most(wrapped, coarse, terms)
  claim lane_has_at_most(wrapped +% term, coarse +% (term >> 16), terms + 1)
  claim lane_value(wrapped +% term, coarse +% (term >> 16)) == lane_value(wrapped, coarse) + term
}

pub inline fn Squares.total(self) -> Int {
  claim never panics
  claim result == @value()

  var total = 0
  for lane in 0..16 {
    prove @wrapped[lane] -% (@coarse[lane] <<% 16) == remainder(@wrapped[lane], @coarse[lane])
    total += (Int(@coarse[lane]) << 16) + Int(@wrapped[lane] -% (@coarse[lane] <<% 16))
  }

  total
}

inline fn paired_squares(sums: Vector) -> Words {
  claim every lane in 0..16 {
    result[lane] == square(sums[2 * lane]) + square(sums[2 * lane + 1])
      and (sums[2 * lane] < -32_767 or result[lane] < 1 << 31)
  }

  var pairs = [u32(0); 16]
  for lane in 0..16 {
    pairs[lane] = paired_square(sums[2 * lane], sums[2 * lane + 1])
  }

  pairs
}
