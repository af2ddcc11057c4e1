// When an annual meeting is held, and what can still be done for it on a given day.
import time
import zone

pub type Place = Text
  where not it.is_blank() and it.char_count() <= 100, "Enter a place of up to 100 characters."

pub type BranchesNeeded = Int where 1 <= it <= 999, "Choose a number from 1 to 999."

// `closes_on` is the last day on which branches can record their votes.
pub data Schedule {
  held_on: time.Date,
  closes_on: time.Date,
  place: Place,
  branches_needed: BranchesNeeded,
} where closes_on <= held_on, "Voting has to close by the day of the meeting."

// The parts of a schedule that decide what qualifies.
pub data Terms { closes_on: time.Date, branches_needed: BranchesNeeded }

pub fn Schedule.terms(self) -> Terms {
  claim result.closes_on == @closes_on and result.branches_needed == @branches_needed

  Terms { closes_on: @closes_on, branches_needed: @branches_needed }
}

// Branches vote while a meeting is open. Its agenda can change until it has been held.
pub type Phase = open | closed | held

pub fn Schedule.phase(self, day: time.Date) -> Phase {
  claim (result is :open) == (day <= @closes_on)
  claim (result is :held) == (day > @held_on)

  if day > @held_on { :held } else if day > @closes_on { :closed } else { :open }
}

// The cooperative's days are Saskatchewan's, which is six hours behind UTC all year.
pub fn today(now: Moment) -> time.Date {
  // A day runs from 06:00 UTC. The limit is only there because dates end with the year 9999.
  spec hours = now.ms() / 3_600_000
  claim if 0 <= now.ms() and hours < 8_000 * 365 * 24 { 6 <= hours - result.day_number() * 24 < 30 }

  time.date(now - 6h)
}

// For the server's messages. A page has `locale.date`.
pub fn long_date(day: time.Date) -> Text { zone.format("%B %-d, %Y", day.start_of_day()) }

expect time.Date.of(2027, 3, 3).map(long_date) == "March 3, 2027"
