import ../rules/pattern { Pattern }

// A set of patterns, kept as bits because the page's players weigh up a million of them for a move.
pub type PatternSet { bits: u8 }
  claim @bits < 128

pub fn PatternSet.has(self, pattern: Pattern) -> Bool { (@bits >> Int(pattern)) & 1 == 1 }

pub fn PatternSet.new() -> PatternSet {
  claim every pattern: Pattern { not result.has(pattern) }

  PatternSet { bits: 0 }
}

pub fn PatternSet.of(pattern: Pattern) -> PatternSet {
  claim every other: Pattern { result.has(other) == (other == pattern) }

  PatternSet { bits: u8(1 << Int(pattern)) }
}

pub fn PatternSet.plus(self, other: PatternSet) -> PatternSet {
  claim every pattern: Pattern { result.has(pattern) == (@has(pattern) or other.has(pattern)) }

  PatternSet { bits: @bits | other.bits }
}

pub fn PatternSet.has_all(self, other: PatternSet) -> Bool {
  claim result == every pattern: Pattern { @has(pattern) or not other.has(pattern) }

  @bits & other.bits == other.bits
}

pub fn PatternSet.size(self) -> Int {
  claim result == Pattern.all.count(pattern => @has(pattern))

  @bits.count_ones()
}

expect PatternSet.of(:moons).plus(PatternSet.of(:dapple)).plus(PatternSet.of(:moons)).size() == 2
