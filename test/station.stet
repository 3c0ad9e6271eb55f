// Thirty years of a 10,000-ewe station's lambs, for the scripts in this folder.
import random

pub const years = 30
pub const lambs_a_year = 10_000
pub const rams_kept = 70
pub const ewes_kept = 2_500

// Animals are numbered by year. Each year's first few are kept as rams, and the next as ewes, and
// they breed for four years.
pub fn breed() -> List<List<Int>> {
  var rng = random.new(1), parents = List.filled(lambs_a_year, List<Int>())
  for year in 1..years {
    for _ in 0..lambs_a_year {
      sire = (year - 1 - rng.below(min(year, 4))) * lambs_a_year + rng.below(rams_kept)
      dam = (year - 1 - rng.below(min(year, 4))) * lambs_a_year + rams_kept + rng.below(ewes_kept)
      parents.push([sire, dam])
    }
  }

  parents
}
