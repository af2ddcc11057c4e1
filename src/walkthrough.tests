// Follows README.md's example through the page. If a step has to change here, change it there too.
import test_tabs { BrowserTab, css, open_tab }
import server/scenarios { checkpoint }
import ./coop { mailed_code }
import ./main { play }
import ./screens { has_voted, sign_in_by_form, type_hands }

with scenarios, test_tabs

fn accept_invitation(tab: BrowserTab, name: Str, code: Str) {
  tab.visit("/reset#{code}")
  tab.type("Password", "a-long-password")
  tab.click("Set password")
  tab.click("Sign in with it")
  sign_in_by_form(tab, name, "a-long-password")
}

fn invite(tab: BrowserTab, name: Str, branch: Str) -> Text {
  since = checkpoint()
  tab.click("Invite someone")
  tab.type("Their name", name)
  tab.type("Their email", "{name.lower_ascii()}@example.com")
  tab.type("Secretary of", branch)
  tab.click("Send invitation")
  mailed_code(name, since)
}

// It's still March 1 in Saskatchewan, and the reader's date may be a day either side of that.
test "README.md's example goes from an empty server to the agenda, in any time zone" {
  play(() => {
    (yesterday, next_week) =
      each(("2027-02-27", "2027-03-07"), ("2027-02-28", "2027-03-08"), ("2027-03-01", "2027-03-09"))

    tab = open_tab("/")
    sign_in_by_form(tab, "office", "a-password")
    tab.click("Branches")
    for name in ["Biggar", "Unity"] {
      tab.type("New branch", name)
      tab.click("Add branch")
    }

    tab.click("Meetings")
    for label in ["Day of the meeting", "Last day to record votes"] { tab.type(label, next_week) }
    tab.type("Place", "Humboldt")
    tab.type("Branches needed", "2")
    tab.click("Call the meeting")

    tab.click("People")
    (anns_code, bos_code) = (invite(tab, "Ann", "Biggar"), invite(tab, "Bo", "Unity"))

    accept_invitation(tab, "ann", anns_code)
    tab.click("Propose a resolution")
    tab.type("Title", "Grain dryers")
    tab.type("The exact words", "That the cooperative buy two grain dryers.")
    tab.click(has_voted)
    type_hands(tab, yesterday, 12, 3)
    tab.click("Propose it")
    expect tab.texts(css(".node .count")) == ["1 of 2"]

    accept_invitation(tab, "bo", bos_code)
    tab.click(css(".resolutions h2 a", text: "Grain dryers"))
    tab.click("Record our vote")
    type_hands(tab, yesterday, 9, 2)
    tab.click("Record the vote")
    expect tab.texts(css(".node .count, .node .verdict")) == ["2 of 2", "Qualified"]

    tab.click("Sign out")
    sign_in_by_form(tab, "office", "a-password")
    tab.click("Agenda")
    tab.click("Place Grain dryers, wording A")
    expect tab.texts(css(".item h3, .item p")) == [
      "1. Grain dryers",
      "That the cooperative buy two grain dryers.",
      "Wording A, carried in these words by Biggar and Unity.",
    ]
  })
}
