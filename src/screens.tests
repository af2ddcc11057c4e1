// What scenes do through the page: opening and filling in its forms, and reading back the record.
import test_tabs { BrowserTab, css, in_row }
import ./coop { Proposal, Secretary }

pub fn sign_in_by_form(tab: BrowserTab, name: Str, password: Str) {
  tab.type("Email", "{name}@example.com")
  tab.type("Password", password)
  tab.click("Sign in")
}

pub fn open_vote(
  secretary: Secretary,
  proposal: Proposal,
  button: Str = "Record our vote",
) -> BrowserTab {
  tab = secretary.client.open_tab(proposal.address)
  tab.click(button)
  tab
}

pub fn type_hands(tab: BrowserTab, held_on: Str, in_favour: Int, against: Int) {
  tab.type("Day of your meeting", held_on)
  tab.type("In favour", "{in_favour}")
  tab.type("Against", "{against}")
}

pub const variation_title = "What it changes, in a few words"
pub const has_voted = "Our branch has voted on these words"

// Fills in a resolution or a variation, with a vote of February 20.
pub fn type_wording(tab: BrowserTab, title: Str, text: Str) {
  tab.type(if tab.is_visible("Title") { "Title" } else { variation_title }, title)
  tab.type("The exact words", text)
  tab.click(has_voted)
  type_hands(tab, "2027-02-20", 9, 2)
}

pub fn open_minutes(secretary: Secretary) -> BrowserTab {
  tab = secretary.client.open_tab("/branches/{secretary.branch_id}")
  tab.click("Enter minutes")
  tab.type("Day of your meeting", "2027-02-20")
  tab
}

// This adds the line, unless it's the first.
pub fn type_line(tab: BrowserTab, number: Int, wording: Str, in_favour: Int, against: Int) {
  if number > 1 { tab.click("Add a line") }
  tab.type(in_row("Line {number}", "Wording"), wording)
  tab.type(in_row("Line {number}", "In favour"), "{in_favour}")
  tab.type(in_row("Line {number}", "Against"), "{against}")
}

// The first five cells of each row of the record.
pub fn record_rows(tab: BrowserTab) -> List<Text> {
  tab.texts(css("tbody tr > :nth-child(-n+5)")).chunks(5).map(cells => cells.join(" | "))
}

pub fn unity_rows(tab: BrowserTab) -> List<Text> {
  record_rows(tab).filter_map(row => row.strip_prefix("Unity | ").map(rest => Text(rest)))
}
