// Ranks the readings. This is the last place where their heights matter.
import ./odds { Rank }
import ./record { Reading }

// A height in the record. Readings that tie are taken to be rounded, so that they hold the ranks
// `first_rank..=last_rank` in an order that nobody knows.
pub data Level { reading: Reading, first_rank: Rank, last_rank: Rank } where first_rank <= last_rank

pub fn Level.tie_size(self) -> Int { @last_rank - @first_rank + 1 }

pub fn Level.is_tied(self) -> Bool { @first_rank < @last_rank }

// The highest and the lowest place that a reading could have, once its ties are broken.
pub spec fn best_rank(readings: [Reading], reading: Reading) -> Int {
  1 + readings.count(other => other.height.compare(reading.height) > 0)
}

pub spec fn worst_rank(readings: [Reading], reading: Reading) -> Int {
  readings.count(other => other.height.compare(reading.height) >= 0)
}

// Whether this is one of the readings, with its true ranks.
pub spec fn Level.is_in(self, readings: [Reading]) -> Bool {
  readings.has(@reading)
    and @first_rank == best_rank(readings, @reading)
    and @last_rank == worst_rank(readings, @reading)
}

fn level_of(readings: [Reading], reading: Reading) -> Level {
  above = readings.count(other => other.height.compare(reading.height) > 0)
  below = readings.count(other => other.height.compare(reading.height) < 0)
  Level { reading, first_rank: above + 1, last_rank: readings.size - below }
}

// Returns each height once, from the highest down, by the first of its readings.
pub fn list(readings: [Reading]) -> List<Level> {
  claim every level in result { level.is_in(readings) }
  claim every reading in readings {
    any level in result { level.last_rank == worst_rank(readings, reading) }
  }

  claim every i in 0..result.size { result[0].last_rank <= result[i].last_rank }

  var levels = readings.map(reading => level_of(readings, reading))
  levels.sort_by(level => level.last_rank)
  levels.dedup_by(level => level.last_rank)
  levels
}
