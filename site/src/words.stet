// What the page says about a round.
import ./rules/round { Round }

pub fn bounces(count: Int) -> Text { count.with_noun("bounce", "bounces") }

pub fn wave_name(count: Int) -> Text {
  if count == 0 { "Direct" } else { bounces(count) }
}

pub fn points(count: Int) -> Text { count.with_commas().replace("-", "−") }

pub fn change(count: Int) -> Text {
  if count > 0 { "+{points(count)}" } else { points(count) }
}

pub fn headline(round: Round) -> Text {
  match (round.count(:statue), round.count(:wasted)) {
    (0, 0) => "Flawless!"
    (0, _) => "All safe, but you overdid it."
    (1, _) => "One statue. It wears off."
    (statues, _) => "{statues} statues. It wears off."
  }
}
