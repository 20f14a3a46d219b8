// What a finish earns.
import json { Json }
import ./climber { ticks_per_second }
import ./job { Tally }
import ./rose { Church }

pub table Seal | label: Str | rank: Int {
  bronze       | "Bronze"   | 1
  silver       | "Silver"   | 2
  gold         | "Gold"     | 3
}

pub Seal is Json

// The most that the clock may show for each seal, in seconds.
pub data Targets { gold: Int, silver: Int }

pub table targets(church: Church) -> Targets {
  :chapel    => Targets { gold: 40, silver: 70 }
  :abbey     => Targets { gold: 80, silver: 140 }
  :cathedral => Targets { gold: 130, silver: 220 }
}

// The seal for finishing with this tally, which is also the best that's still open to a job.
pub fn Seal.of(church: Church, tally: Tally) -> Seal {
  // This gives README.md's figures, as the first second on the clock that's too late.
  spec too_late = match church {
    :chapel => (41, 60 + 11)
    :abbey => (60 + 21, 120 + 21)
    :cathedral => (120 + 11, 180 + 41)
  }

  claim (result == :gold) == (tally.cracks == 0 and tally.ticks < 120 * too_late.0)
  claim (result == :bronze) == (tally.ticks >= 120 * too_late.1)

  (seconds, by) = (tally.ticks / ticks_per_second, targets(church))
  if tally.cracks == 0 and seconds <= by.gold { return :gold }
  if seconds <= by.silver { :silver } else { :bronze }
}

// Nothing is gained by taking longer or cracking more, so a seal that has closed stays closed.
pub proof fn worse_play_earns_no_more(church: Church, better: Tally, worse: Tally) {
  claim if better.ticks <= worse.ticks and better.cracks <= worse.cracks {
    Seal.of(church, worse).rank <= Seal.of(church, better).rank
  }
}
