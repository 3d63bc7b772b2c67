import ./decibels { Level }

// Builds readings from (whole decibels, how many) pairs. 0 is a missing reading.
pub fn series(runs: [(Int, Int)]) -> List<Level> {
  var levels = List<Level>()
  for (level, size) in runs { levels.grow_by(size, i16(level * 100)) }
  levels
}
