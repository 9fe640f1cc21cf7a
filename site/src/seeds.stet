// Where the number that decides a shift's shops comes from.
import locale
import router

pub fn fresh() -> u32 { u32(Random.below(1_000_000)) }

// This reads as the date, as in 20270108.
pub fn today() -> u32 {
  date = locale.local_date(Clock.now()) else panic("the clock is past the year 9999")
  u32(Int(date.year) * 10_000 + Int(date.month) * 100 + date.day)
}

// A link such as /?shift=42 names the shift to play.
pub fn linked() -> u32? { u32.of(try (try router.query("shift")).to_int()) }

pub fn is_link_damaged() -> Bool { router.query("shift") is not none and linked() is none }
