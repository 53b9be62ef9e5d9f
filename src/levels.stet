// Ranks the readings, and groups those that tie into levels.
import ./ranks { Ranks }
import ./record { Reading }

// A height in the record. Readings that tie are taken to be rounded, so that they hold their ranks
// in an order that nobody knows.
pub data Level { reading: Reading, ranks: Ranks }
  where ranks.first >= 1 and ranks.last <= ranks.past

pub fn Level.tie_size(self) -> Int { @ranks.last - @ranks.first + 1 }

pub fn Level.is_tied(self) -> Bool {
  claim result == (@tie_size() > 1)

  @ranks.first < @ranks.last
}

// The highest and the lowest place that a reading could have, once its ties are broken.
pub spec fn best_rank(readings: [Reading], reading: Reading) -> Int {
  1 + readings.count(other => other.height.compare(reading.height) > 0)
}

pub spec fn worst_rank(readings: [Reading], reading: Reading) -> Int {
  readings.count(other => other.height.compare(reading.height) >= 0)
}

// Whether this is one of the readings, with its true ranks.
pub spec fn Level.is_in(self, readings: [Reading]) -> Bool {
  readings.has(@reading)
    and @ranks.past == readings.size
    and @ranks.first == best_rank(readings, @reading)
    and @ranks.last == worst_rank(readings, @reading)
}

fn level_of(readings: [Reading], reading: Reading) -> Level {
  claim result.reading == reading and result.ranks.past == readings.size
  claim result.ranks.first == best_rank(readings, reading)
  claim result.ranks.last == worst_rank(readings, reading)

  above = readings.count(other => other.height.compare(reading.height) > 0)
  below = readings.count(other => other.height.compare(reading.height) < 0)
  ranks = Ranks { past: readings.size, first: above + 1, last: readings.size - below }
  Level { reading, ranks }
}

// Returns each height once, from the highest down, by the first of its readings.
pub fn list(readings: [Reading]) -> List<Level> {
  claim every level in result { level.is_in(readings) }

  // No height is left out or listed twice, and a tie has a rank for each of its readings.
  claim every reading in readings {
    any level in result { level.reading.height == reading.height }
  }

  claim every j in 0..result.size {
    every i in 0..j {
      result[i].reading.height.compare(result[j].reading.height) > 0
    }
  }

  claim every level in result {
    level.tie_size() == readings.count(reading => reading.height == level.reading.height)
  }

  var levels = readings.map(reading => level_of(readings, reading))

  // This is stated on each side of the sort, since the proof takes far longer with only one.
  prove every level in levels { level.is_in(readings) }
  levels.sort_by(level => level.ranks.last)
  prove every level in levels { level.is_in(readings) }
  levels.dedup_by(level => level.ranks.last)

  prove every j in 0..levels.size {
    every i in 0..j { levels[i].ranks.last < levels[j].ranks.last }
  }

  prove every level in levels {
    level.tie_size() == readings.count(reading => reading.height == level.reading.height)
  } by {
    higher_tied_or_lower(readings, level.reading)
  }

  // Each reading's rank is still listed, and only an equal height has that rank.
  prove every reading in readings {
    any level in levels { level.ranks.last == worst_rank(readings, reading) }
  }

  prove every reading in readings {
    every level in levels {
      (level.ranks.last == worst_rank(readings, reading))
        == (level.reading.height == reading.height)
    }
  } by {
    ranks_follow_heights(readings, level.reading, reading)
  }

  prove every j in 0..levels.size {
    every i in 0..j {
      levels[i].reading.height.compare(levels[j].reading.height) > 0
    }
  } by {
    ranks_follow_heights(readings, levels[i].reading, levels[j].reading)
  }

  levels
}

// A higher reading always ranks above a lower one, and only equal heights tie.
pub proof fn ranks_follow_heights(readings: [Reading], a: Reading, b: Reading) {
  require readings.has(a), readings.has(b)
  claim (worst_rank(readings, a) < worst_rank(readings, b)) == (a.height.compare(b.height) > 0)
  claim (worst_rank(readings, a) == worst_rank(readings, b)) == (a.height == b.height)

  if a.height.compare(b.height) > 0 { higher_ranks_above(readings, a, b) }

  // The other way round is the same.
  if b.height.compare(a.height) > 0 { higher_ranks_above(readings, b, a) }
}

proof fn higher_ranks_above(readings: [Reading], higher: Reading, lower: Reading) {
  require higher.height.compare(lower.height) > 0
  claim worst_rank(readings, higher) < best_rank(readings, lower)
  claim if readings.has(lower) { best_rank(readings, lower) <= worst_rank(readings, lower) }
}

proof fn higher_tied_or_lower(readings: [Reading], reading: Reading) {
  spec tied = readings.count(other => other.height == reading.height)
  spec lower = readings.count(other => other.height.compare(reading.height) < 0)
  claim worst_rank(readings, reading) == best_rank(readings, reading) - 1 + tied
  claim worst_rank(readings, reading) + lower == readings.size
}
