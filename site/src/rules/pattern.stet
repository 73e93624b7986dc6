// The painter's box. Seven is the most that a ringmaster can be sure of forcing in a ring of three.
pub table Pattern | label: Str {
  dapple          | "Dapple"
  leopard         | "Leopard"
  stars           | "Stars"
  hearts          | "Hearts"
  harlequin       | "Harlequin"
  daisies         | "Daisies"
  moons           | "Moons"
}

// Counts the different patterns in a painting.
pub fn variety(painting: [Pattern]) -> Int { Pattern.all.count(pattern => painting.has(pattern)) }

expect variety([]) == 0
expect variety([:moons, :dapple, :moons]) == 2

// Every way to choose this many of the seven patterns. Each bit of a number stands for one.
pub fn palettes(size: Int) -> List<List<Pattern>> {
  claim every palette in result { variety(palette) == size }
  claim every painting: List<Pattern> {
    if variety(painting) == size {
      any palette in result {
        every pattern in painting { palette.has(pattern) }
      }
    }
  }

  claim never panics

  all = List.filled_by(128, chosen_by)
  prove every painting: List<Pattern> {
    variety(all[bits_of(painting)]) == variety(painting)
      and every pattern in painting { all[bits_of(painting)].has(pattern) }
  }

  all.filter(palette => palette.size == size)
}

spec fn bits_of(painting: [Pattern]) -> Int {
  claim 0 <= result < 128
  claim every pattern: Pattern { painting.has(pattern) == ((result >> Int(pattern)) & 1 == 1) }

  Pattern.all.sum(pattern => if painting.has(pattern) { 1 << Int(pattern) } else { 0 })
}

fn chosen_by(bits: Int) -> List<Pattern> {
  claim result.size == variety(result)
  claim every pattern: Pattern { result.has(pattern) == ((bits >> Int(pattern)) & 1 == 1) }

  Pattern.all.filter(pattern => (bits >> Int(pattern)) & 1 == 1)
}

pub proof fn a_palette_limits_variety(palette: [Pattern], painting: [Pattern]) {
  require every pattern in painting { palette.has(pattern) }
  claim variety(painting) <= variety(palette)
}

expect [0, 1, 2, 3].map(size => Set.of(palettes(size)).size) == [1, 7, 21, 35]
