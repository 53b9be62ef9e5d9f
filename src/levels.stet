// Ranks the readings. This is the last place where their heights matter.
import ./odds { Rank }
import ./record { Reading }

// A height in the record. Readings that tie are taken to be rounded, so that they hold the ranks
// `first_rank..=last_rank` in an order that nobody knows.
pub data Level { reading: Reading, first_rank: Rank, last_rank: Rank } where first_rank <= last_rank

pub fn Level.is_tied(self) -> Bool { @first_rank < @last_rank }

pub fn count_above(readings: [Reading], reading: Reading) -> Int {
  readings.count(other => other.height.compare(reading.height) > 0)
}

pub fn count_at_or_above(readings: [Reading], reading: Reading) -> Int {
  readings.count(other => other.height.compare(reading.height) >= 0)
}

pub fn level_of(readings: [Reading], reading: Reading) -> Level {
  require readings.has(reading)

  Level {
    reading,
    first_rank: count_above(readings, reading) + 1,
    last_rank: count_at_or_above(readings, reading),
  }
}

// Returns each height once, from the highest down, by the first of its readings.
pub fn list(readings: [Reading]) -> List<Level> {
  var levels = readings.map(reading => level_of(readings, reading))
  levels.sort_by(level => level.first_rank)
  levels.dedup_by(level => level.first_rank)
  levels
}
