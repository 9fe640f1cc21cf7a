// What a finished shift adds up to.
import ./round { Fate, Round }

pub fn total(rounds: [Round], fate: Fate) -> Int { rounds.sum(round => round.count(fate)) }

pub data Spotted { saved: Int = 0, out_of: Int = 0 }

// How the player did with the shoppers who were just this many bounces from the basilisk.
pub fn spotted(rounds: [Round], bounces: Int) -> Spotted {
  var tally = Spotted {}
  for round in rounds {
    for index, shopper in round.puzzle.shoppers {
      if shopper.line?.bounces() != bounces { continue }
      tally.out_of += 1
      if round.fate(index) == :saved { tally.saved += 1 }
    }
  }

  tally
}

pub fn rank(rounds: [Round]) -> Str { title_for(total(rounds, :statue), total(rounds, :wasted)) }

table title_for(statues: Int, wasted: Int) -> Str {
  0      | 0     => "Perseus of Retail"
  0..=2  | 0..=3 => "Master Optician"
  0..=6  | 0..=6 => "Floor Manager"
  0..=6  | _     => "Health and Safety Officer"
  7..=14 | _     => "Saturday Help"
  _      | _     => "Curator of Sculpture"
}
