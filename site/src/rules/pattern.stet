// The painter's box. Seven is the most that a ringmaster can be sure of forcing in a ring of three.
pub table Pattern | label: Str {
  dapple          | "Dapple"
  leopard         | "Leopard"
  stars           | "Stars"
  hearts          | "Hearts"
  harlequin       | "Harlequin"
  daisies         | "Daisies"
  moons           | "Moons"
}

// Counts the different patterns in a painting.
pub fn variety(painting: [Pattern]) -> Int { Pattern.all.count(pattern => painting.has(pattern)) }

expect variety([]) == 0
expect variety([:moons, :dapple, :moons]) == 2

// Every way to choose this many of the seven patterns. Each bit of a number stands for one.
pub fn palettes(size: Int) -> List<List<Pattern>> {
  List.filled_by(128, chosen_by).filter(palette => palette.size == size)
}

fn chosen_by(bits: Int) -> List<Pattern> {
  Pattern.all.filter(pattern => (bits >> Int(pattern)) & 1 == 1)
}

expect [0, 1, 2, 3].map(size => Set.of(palettes(size)).size) == [1, 7, 21, 35]
