// Chooses the lowest recorded level that meets a risk target, or the length of record needed.
import big { Integer }
import ./levels { Level, worst_rank }
import ./record { Reading }
import ./target { Target }

// `needed` readings would let the highest meet the target. If as many readings still tied for the
// highest as do now, it would take `needed_if_tied`.
pub data Shortfall { highest: Level, needed: Integer, needed_if_tied: Integer }

pub type Advice = use_level(Level) | too_short(Shortfall)

// A tied level is judged by its worst rank, so the advice holds however the tie is broken.
pub fn recommend(readings: [Reading], target: Target) -> Advice {
  require readings.size > 0
  spec past = readings.size

  // No level is invented.
  claim if result is :use_level(level) { level.is_in(readings) }

  // The level meets the target at every rank that it could have, and no lower level does.
  claim if result is :use_level(level) {
    every rank in 1..=worst_rank(readings, level.reading) { target.is_met(past, rank) }
  }

  claim if result is :use_level(level) {
    every other in readings {
      if target.is_met(past, worst_rank(readings, other)) {
        worst_rank(readings, other) <= worst_rank(readings, level.reading)
      }
    }
  }

  // The record is only called too short if no reading will do, and the lengths are the least that
  // would.
  claim if result is :too_short(shortfall) {
    every reading in readings {
      not target.is_met(past, worst_rank(readings, reading))
        and shortfall.highest.ranks.last <= worst_rank(readings, reading)
    }
  }

  claim if result is :too_short(shortfall) {
    shortfall.highest.is_in(readings)
      and target.is_shortest(shortfall.needed.value(), 1)
      and target.is_shortest(shortfall.needed_if_tied.value(), shortfall.highest.ranks.last)
  }

  ranked = levels.list(readings)
  safe = ranked.filter(level => target.accepts(Integer.from_int(readings.size), level.ranks.last))
  if safe.max_by(level => level.ranks.last) is some(lowest) {
    prove every rank in 1..=lowest.ranks.last { target.is_met(past, rank) } by {
      target.higher_rank_is_safer(past, rank, lowest.ranks.last)
    }

    return :use_level(lowest)
  }

  highest = ranked[0]
  :too_short(Shortfall {
    highest,
    needed: target.shortest_record(1),
    needed_if_tied: target.shortest_record(highest.ranks.last),
  })
}
