// Wordings that have invisible characters in them. A browser puts text in order by those that it's
// given, so these tests read back just which characters reach the screen.
import calls { Edit }
import test_tabs { css }
import server/scenarios
import ../share/words { Words }
import ./agenda
import ./branch_minutes { open_minutes, type_line }
import ./coop { Proposal }
import ./main { play }
import ./season { prairie }
import ./wordings

with scenarios, test_tabs

test "an edit that hides marks in an amount keeps its check code, and the amount reads the same" {
  play(() => {
    season = prairie()
    (biggar, plain) = (season.biggar, "Raise the levy to $19 a tonne.")
    first = biggar.propose(Words { title: "Levy", text: plain })
    marked = Words { title: "Levy", text: "Raise the levy to $\u{202e}19\u{202c} a tonne." }
    _ = biggar.client.send(Server.wordings.correct(first.id, Edit.of(first.words, marked)))
    levy = Proposal { ..first, words: marked }
    for branch in [biggar, season.rosetown, season.unity] { branch.carry(levy, "2027-02-10") }
    season.office.client.send(Server.agenda.place(levy.id))

    tab = open_minutes(biggar)
    type_line(tab, 1, "Levy, A", 9, 2)
    expect tab.texts(css(".motion p, .check-code code")) == [plain, "HYYR-NLBT"]
    for address in ["/branches/{biggar.branch_id}/paper", "/agenda", levy.address] {
      tab.visit(address)
      expect tab.texts(css(".motion p")).last() == plain
    }

    tab.click("Record our vote")
    expect tab.texts(css("dialog .motion p, dialog .check-code code")) == [plain, "HYYR-NLBT"]
    tab.click("Cancel")
    tab.click("Make a variation")
    expect tab.value("The exact words") == plain
  })
}

test "words with hidden marks are accepted, and read in the order that they were typed" {
  play(() => {
    biggar = prairie().biggar
    a = biggar.propose(Words { title: "Pay", text: "pay $250" })
    for (typed, shown) in [
      ("pay $\u{202e}052\u{202c}", "pay $052"),
      ("From \u{200f}10 - 20\u{200f} cars", "From 10 - 20 cars"),
    ] {
      tab = biggar.client.open_tab(biggar.vary(a, Words { title: "Another", text: typed }).address)
      tab.click("The words")
      expect tab.texts(css(".motion p")) == [shown]
    }
  })
}
