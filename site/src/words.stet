// What the page says about a round.
import ./rules/mode { Mode }
import ./rules/near_miss { Cause }
import ./rules/practice_try { PracticeTry }
import ./rules/round { Round }
import ./rules/verdict { Verdict }

pub fn bounces(count: Int) -> Text { count.with_noun("bounce", "bounces") }

pub fn wave_name(count: Int) -> Text {
  if count == 0 { "Direct" } else { bounces(count) }
}

pub fn points(count: Int) -> Text { count.with_commas().replace("-", "−") }

pub fn change(count: Int) -> Text {
  if count > 0 { "+{points(count)}" } else { points(count) }
}

pub fn headline(round: Round) -> Text {
  match (round.count(:statue), round.count(:wasted)) {
    (0, 0) => "Flawless!"
    (0, _) => "All safe, but you overdid it."
    (1, _) => "One statue. It wears off."
    (statues, _) => "{statues} statues. It wears off."
  }
}

// What a try did to the practice list, and why.
pub fn standing(tried: PracticeTry) -> Str {
  if tried.is_cleared() {
    "No mistakes and no tracing, so this shop is off your list."
  } else if tried.practice.round.is_flawless() {
    "You traced, so this shop goes to the back of your list. Get it right without tracing to clear it."
  } else {
    "You made a mistake, so this shop goes to the back of your list."
  }
}

// Until there's a fan, the hint says what tracing would cost, which is nothing outside a try.
pub fn offer_to_trace(mode: Mode) -> Str {
  :practice_try(tried) = mode else return "Stuck? Tap a mirror to trace its light."
  if tried.practice.was_traced {
    "Tap a mirror to trace its light. This try already counts as traced."
  } else {
    "Stuck? Tap a mirror to trace its light. The shop will then stay on your list."
  }
}

pub fn next_in_trace(fans: Int, limit: Int) -> Str {
  if fans < limit {
    "Tap another mirror to carry the trace on, or the last one to take it back."
  } else {
    "That’s the limit. Tap another mirror to start again, or the last one to take it back."
  }
}

pub fn explanation(who: Str, verdict: Verdict, limit: Int) -> Text {
  match verdict {
    :exposed(line) if line.bounces() == 0 => "{who} can see the basilisk directly."
    :exposed(line) => "{who} can see the basilisk after {bounces(line.bounces())}."
    :safe(some(miss)) => "{who} is safe. {reason(miss.cause)}"
    :safe(none) => "{who} is safe. No sight line gets here within {bounces(limit)}."
  }
}

table reason(cause: Cause) -> Str {
  :one_bounce_too_many => "The gaze would need one more bounce."
  :shelf_in_the_way    => "A shelf is in the way."
  :mirror_in_the_way   => "A mirror is in the way."
  :shelf_and_mirror    => "A shelf and a mirror are both in the way."
  :misses_the_glass    => "From this angle, the reflection falls off the end of the mirror."
}

// A result to send to a friend, which gives no answers away.
pub fn boast(rounds: [Round], is_timed: Bool) -> Text {
  score = points(rounds.sum(round => round.score()))
  clock = if is_timed { "" } else { " (no clock)" }
  "Who Can See the Basilisk: {score} points{clock}\n{rounds.map(emblem).join("")}"
}

fn emblem(round: Round) -> Text {
  if round.is_flawless() { "😎" } else if round.count(:statue) > 0 { "🗿" } else { "🙈" }
}
