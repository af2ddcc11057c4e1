// Wordings that have invisible characters in them. A browser puts text in order by those that it's
// given, so these tests read back just which characters reach the screen.
import calls { Edit }
import test_tabs { BrowserTab, css }
import server/scenarios { wait }
import ../share/words { Words }
import ./agenda
import ./branches
import ./coop { Proposal, adopt, open_office }
import ./main { play }
import ./screens { open_minutes, type_line }
import ./season { dryers_choice, prairie }
import ./wordings

with scenarios, test_tabs

test "an edit that hides marks in an amount keeps its check code, and the amount reads the same" {
  play(() => {
    season = prairie()
    (biggar, plain) = (season.biggar, "Raise the levy to $19 a tonne.")
    first = biggar.propose(Words { title: "Levy", text: plain })
    marked = Words { title: "Levy", text: "Raise the levy to $\u{202e}19\u{202c} a tonne." }
    _ = biggar.client.send(Server.wordings.correct(first.id, Edit.of(first.words, marked)))
    levy = Proposal { ..first, words: marked }
    for branch in [biggar, season.rosetown, season.unity] { branch.carry(levy, "2027-02-10") }
    season.office.client.send(Server.agenda.place(levy.id))

    tab = open_minutes(biggar)
    type_line(tab, 1, "Levy, A", 9, 2)
    expect tab.texts(css(".motion p, .check-code code")) == [plain, "HYYR-NLBT"]
    for address in ["/branches/{biggar.branch_id}/paper", "/agenda", levy.address] {
      tab.visit(address)
      expect tab.texts(css(".motion p")).last() == plain
    }

    tab.click("Record our vote")
    expect tab.texts(css("dialog .motion p, dialog .check-code code")) == [plain, "HYYR-NLBT"]
    tab.click("Cancel")
    tab.click("Make a variation")
    expect tab.value("The exact words") == plain
  })
}

test "words with hidden marks are accepted, and read in the order that they were typed" {
  play(() => {
    biggar = prairie().biggar
    a = biggar.propose(Words { title: "Pay", text: "pay $250" })
    for (typed, shown) in [
      ("pay $\u{202e}052\u{202c}", "pay $052"),
      ("From \u{200f}10 - 20\u{200f} cars", "From 10 - 20 cars"),
    ] {
      tab = biggar.client.open_tab(biggar.vary(a, Words { title: "Another", text: typed }).address)
      tab.click("The words")
      expect tab.texts(css(".motion p")) == [shown]
    }
  })
}

// ## Every screen

// An override, an isolate, a mark of each direction, a filler, a selector and a control character.
const hidden = "\u{202e}\u{2067}\u{200f}\u{61c}\u{200e}\u{3164}\u{fe0f}\u{1c}"

fn with_hidden(title: Str) -> Words {
  Words { title: "{title} {hidden}19", text: "Buy {title}\nat ${hidden}19." }
}

fn is_clean(text: Str) -> Bool { not text.chars.any(c => hidden.chars.any(it => it == c)) }

// This has all that a person could read, including the fields, their options and the tab's title.
fn check_screen(tab: BrowserTab, showing: Str) {
  shown = "{tab.title()}\n{tab.screen()}\n{tab.texts(css("option")).join("\n")}"
  expect shown.contains(showing)
  expect is_clean(shown)
}

test "no screen, form or refusal has the invisible characters of a title or of its words" {
  set_time_limit(2m)
  play(() => {
    office = open_office(branches_needed: 1)
    (biggar, unity) = (office.add_branch("Biggar"), office.add_branch("Unity"))
    cars = biggar.propose(with_hidden("Cars"))
    trucks = biggar.vary(cars, with_hidden("Trucks"))
    _ = biggar.vary(cars, with_hidden("Bins"))
    lines = [adopt(trucks, 9, 2)]
    biggar.minute(lines)
    unity.carry(cars, "2027-02-20")
    office.client.send(Server.agenda.place(trucks.id))

    var tab = biggar.client.open_tab("/")
    (branch, resolution) = ("/branches/{biggar.branch_id}", "/resolutions/{cars.resolution_id}")
    for address in ["/", "/propose", "/agenda", branch, "{branch}/paper", "{resolution}/B/vary"] {
      tab.visit(address)
      check_screen(tab, "Cars 19")
    }

    tab.visit("{resolution}/C/edit")
    check_screen(tab, "Bins 19")
    expect tab.value("The exact words") == "Buy Bins\nat $19."
    for proposal in [trucks, cars] {
      tab.visit(proposal.address)
      for target in ["What's different", "The words", "Record our vote"] {
        tab.click(target)
        check_screen(tab, "Trucks 19")
      }
    }

    tab.close()
    tab = open_minutes(biggar)
    type_line(tab, 1, "Cars 19, C: Bins 19", 9, 2)
    check_screen(tab, "after it carried wording B of “Cars 19”")

    tab.close()
    tab = office.client.open_tab("/agenda")
    tab.click("Heading for Cars 19, wording B")
    check_screen(tab, "at $19.")
    tab.visit("/branches")
    tab.click("Close Unity")
    check_screen(tab, "Wording A of “Cars 19” will fall short.")

    expect unity.propose(trucks.words) fails e and e.message.contains("“Cars 19”")
    expect biggar.minute(lines) fails e and e.message.contains("“Cars 19”")
    expect biggar.carry(cars, "2027-02-20") fails e and e.message.contains("“Cars 19”")
  })
}

test "nor does a form for editing, if another secretary adds them while it's open" {
  play(() => {
    biggar = open_office().add_branch("Biggar")
    a = biggar.propose(Words { title: "Cars 19", text: "Buy cars." })
    tab = biggar.client.open_tab("/resolutions/{a.resolution_id}/A/edit")
    (label, typed) = each(("Title", "Rail"), ("The exact words", "Lease cars."))
    tab.type(label, typed)
    _ = biggar.client.send(Server.wordings.correct(a.id, Edit.of(a.words, with_hidden("Cars"))))
    wait(15s)
    check_screen(tab, typed)
    tab.click("Save")
    check_screen(tab, typed)
  })
}

test "a mark in a branch's name doesn't reach a title in the same sentence" {
  play(() => {
    season = prairie()
    renaming = Server.branches.rename(season.unity.branch_id, Edit.of("Unity", "Unity\u{202e}"))
    _ = season.office.client.send(renaming)
    tab = open_minutes(season.unity)
    type_line(tab, 1, dryers_choice, 2, 9)
    expect tab.texts(css(".forecast li")) == ["Unity will count toward no wording of “Dryers”."]
  })
}

test "words that were saved with hidden marks can be edited" {
  play(() => {
    office = open_office()
    biggar = office.add_branch("Biggar")
    a = biggar.propose(with_hidden("Cars"))
    tab = biggar.client.open_tab("/resolutions/{a.resolution_id}/A/edit")
    tab.type("Title", "Rail")
    tab.click("Save")
    expect office.resolution(a).wordings[0].version.words
      == Words { title: "Rail", text: "Buy Cars\nat $19." }
  })
}

test "an edit may start from the words as they were saved, but not from any others" {
  play(() => {
    biggar = prairie().biggar
    a = biggar.propose(Words { title: "Pay", text: "Pay $\u{202e}19\u{202c}." })
    (other, typed) = (Words { ..a.words, text: "Pay $18." }, Words { ..a.words, text: "Pay $20." })
    expect biggar.client.send(Server.wordings.correct(a.id, Edit.of(other, typed))) fails e
      and e.code == "changed_elsewhere"
    expect biggar.client.send(Server.wordings.correct(a.id, Edit.of(a.words, typed))) == typed
  })
}
