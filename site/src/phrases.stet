// Phrases that several screens use, so that a thing is said the same way everywhere.
import locale
import ../../share/schedules { Schedule }
import ../../src/meetings { AnnualMeeting }

pub fn meeting_name(schedule: Schedule) -> Text { "{schedule.held_on.year} annual meeting" }

pub fn branch_count(count: Int) -> Text { count.with_noun("branch", "branches") }

pub fn threshold(schedule: Schedule) -> Text {
  "A wording needs {branch_count(schedule.branches_needed)}."
}

pub fn deadline(meeting: AnnualMeeting) -> Text {
  closes_on = meeting.schedule.closes_on
  days_left = Int(closes_on.day_number()) - meeting.today.day_number()
  match days_left {
    0 => "Voting closes tonight."
    1 => "Voting closes tomorrow."
    _ if days_left < 0 => "Voting closed on {locale.date(closes_on, :long)}."
    else => "Voting closes on {locale.date(closes_on, :long)}, in {days_left} days."
  }
}
