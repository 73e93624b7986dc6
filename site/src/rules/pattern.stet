// The painter's box. Seven is the most that a ringmaster can be sure of forcing in a ring of three.
pub table Pattern | label: Str {
  dapple          | "Dapple"
  leopard         | "Leopard"
  stars           | "Stars"
  hearts          | "Hearts"
  harlequin       | "Harlequin"
  daisies         | "Daisies"
  moons           | "Moons"
}

// Counts the different patterns in a painting.
pub fn variety(painting: [Pattern]) -> Int { Pattern.all.count(pattern => painting.has(pattern)) }

expect variety([]) == 0
expect variety([:moons, :dapple, :moons]) == 2
