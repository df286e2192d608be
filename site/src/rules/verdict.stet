// Decides what a round means. It sees one round, so readings from two can never be mixed.
import ./limits { Band }
import ./round { Cluster, Round, is_complete, waited_enough }
import ./units { Tenths }

// Any change of rate from `least` to `most` brings every dot into the band, and `best` centers
// them.
pub data Slide { least: Tenths, best: Tenths, most: Tenths }

// What the regulator can't cure.
pub data Faults { is_too_wide: Bool, is_weak: Bool }

pub type Verdict = unfinished | inspect(Faults) | regulate(Slide) | pass

spec fn swings_enough(round: Round) -> Bool {
  every _, reading in round.counted() { reading.amplitude >= round.limits.min_amplitude }
}

spec fn fits_after(round: Round, shift: Int) -> Bool {
  every _, reading in round.counted() {
    round.limits.band.low <= reading.rate + shift <= round.limits.band.high
  }
}

spec fn is_wider_than_band(round: Round) -> Bool {
  any _, one in round.counted() {
    any _, other in round.counted() {
      one.rate - other.rate > round.limits.band.high - round.limits.band.low
    }
  }
}

// A fault is reported as soon as it shows, since the remaining positions couldn't take it away.
pub fn judge(round: Round) -> Verdict {
  claim (result is :pass) == (is_complete(round) and swings_enough(round) and fits_after(round, 0))
  claim (result is :inspect(_)) == (is_wider_than_band(round) or not swings_enough(round))
  claim if result is :inspect(faults) {
    faults.is_too_wide == is_wider_than_band(round) and faults.is_weak != swings_enough(round)
  }

  claim if result is :unfinished { not is_complete(round) }
  claim if result is :regulate(slide) {
    is_complete(round) and every shift: Int {
      fits_after(round, shift) == (slide.least <= shift <= slide.most)
    }
  }

  claim if result is :regulate(slide) {
    -1 <= (slide.best - slide.least) - (slide.most - slide.best) <= 1
  }

  // A watch never passes untimed, whatever the limits are.
  claim if result is :pass { not round.counted().is_empty() }

  // Nor does it pass, or get nudged, while any of its readings was taken too soon for these limits.
  claim if result is :pass | :regulate(_) {
    every _, reading in round.readings { waited_enough(round, reading) }
  }

  // She's never told to make a nudge that would leave a dot outside the band, or change nothing.
  claim if result is :regulate(slide) { fits_after(round, slide.best) and slide.best != 0 }

  // She's told to slow only a watch that has a dot too fast, and to quicken only one that has a dot
  // too slow. The whole range that she's given lies that way.
  claim if result is :regulate(slide) {
    if slide.best < 0 {
      slide.most < 0 and any _, reading in round.counted() { reading.rate > round.limits.band.high }
    } else {
      slide.least > 0 and any _, reading in round.counted() { reading.rate < round.limits.band.low }
    }
  }

  // She's never sent into a lively movement that the regulator alone could have brought in.
  claim if result is :inspect(_) and swings_enough(round) {
    every shift: Int { not fits_after(round, shift) }
  }

  band = round.limits.band
  cluster = round.cluster() else return :unfinished
  is_too_wide = cluster.width() > band.width()
  is_weak = round.counted().any((_, reading) => round.is_weak(reading))
  if is_too_wide or is_weak { return :inspect(Faults { is_too_wide, is_weak }) }
  if not round.missing().is_empty() { return :unfinished }
  if band.holds(cluster.slowest) and band.holds(cluster.fastest) { return :pass }
  :regulate(slide_into(band, cluster))
}

fn slide_into(band: Band, cluster: Cluster) -> Slide {
  // The best slide leaves the same room on both sides, to within a tenth.
  spec room_below = cluster.slowest + result.best - band.low
  spec room_above = band.high - (cluster.fastest + result.best)
  claim -1 <= room_below - room_above <= 1

  least = band.low - cluster.slowest
  most = band.high - cluster.fastest
  Slide { least, best: (least + most) / 2, most }
}
