import ../rules/pattern { Pattern }

// A set of patterns, kept as bits because the page's players weigh up a million of them for a move.
pub type PatternSet { bits: u8 }

pub fn PatternSet.new() -> PatternSet { PatternSet { bits: 0 } }

pub fn PatternSet.of(pattern: Pattern) -> PatternSet { PatternSet { bits: u8(1 << Int(pattern)) } }

pub fn PatternSet.plus(self, other: PatternSet) -> PatternSet {
  PatternSet { bits: @bits | other.bits }
}

pub fn PatternSet.size(self) -> Int { @bits.count_ones() }

expect PatternSet.of(:moons).plus(PatternSet.of(:dapple)).plus(PatternSet.of(:moons)).size() == 2
