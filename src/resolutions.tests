// These read back what the screens show of the season that's described in season.tests.
import random
import test_tabs { css }
import server/scenarios { wait }
import ../share/words { letter }
import ./coop { Proposal, open_office, saying }
import ./main { play }
import ./screens { record_rows }
import ./season { winter }
import ./votes

with scenarios, test_tabs

test "the tree has each wording under its parent, with its own support" {
  play(() => {
    season = winter()
    tab = season.branch("Unity").client.open_tab(season.rail[0].address)
    expect tab.texts(css(".node .letter")) == ["A", "B", "D", "C"]
    expect tab.texts(css("#wording-A + ul > li > .node .letter")) == ["B", "C"]
    expect tab.texts(css("#wording-B + ul > li > .node .letter")) == ["D"]
    expect tab.texts(css(".node small"))
      == ["From Biggar", "From Melfort", "From Wadena", "From Weyburn"]
    expect tab.texts(css(".node .count")) == ["2 of 3", "3 of 3", "1 of 3", "0 of 3"]
    expect tab.texts(css(".node .verdict")) == ["One short", "Qualified", "2 short", "3 short"]
    expect tab.count(css("#wording-A .segments i")) == 3
      and tab.count(css("#wording-A .filled")) == 2
    expect tab.count(css(".ours")) == 1 and tab.has_text(css("#wording-B"), "Your branch")
  })
}

test "a tree is still drawn when it's 300 generations deep" {
  set_time_limit(5m)
  play(() => {
    biggar = open_office().add_branch("Biggar")
    var last = biggar.propose(saying("Buy cars"))
    for number in 2..=300 { last = biggar.vary(last, saying("Buy {number} cars")) }
    expect biggar.client.open_tab(last.address).count(css(".node")) == 300
  })
}

test "whatever a tree's shape, each wording is drawn once, and its parent can be told" {
  set_time_limit(5m)
  play(() => {
    biggar = open_office().add_branch("Biggar")

    // Each varies one of the last few, so a short reach makes a deep tree.
    reach = each(2, 4, 100)
    var rng = random.new(reach), parents = Map<Text, Text>()
    var family: List<Proposal> = [biggar.propose(saying("Buy cars"))]
    for number in 2..=300 {
      parent = max(1, number - 1 - rng.below(reach))
      family.push(biggar.vary(family[parent - 1], saying("Buy {number} cars")))
      parents[letter(number)] = letter(parent)
    }

    tab = biggar.client.open_tab(family[0].address)
    expect tab.count(css(".node")) == family.size
    for child, parent in parents {
      match tab.texts(css("#wording-{child} .parent")) {
        [] => expect tab.count(css("#wording-{parent} + ul > li > #wording-{child}")) == 1
        labels => expect labels == ["A variation of {parent}"]
      }
    }
  })
}

test "a variation shows how it differs from its parent, or from any other wording" {
  play(() => {
    season = winter()
    tab = season.office.client.open_tab(season.rail[0].address)
    tab.click(css("#wording-D"))
    expect tab.address() == season.rail[3].address
    expect tab.texts(css(".changes ins")) == [", payable to the producer"]
    tab.type("Compare with", "Compared with A: Penalties for late rail cars")
    expect tab.texts(css(".changes del")) == ["100"]
    expect tab.texts(css(".changes ins")) == ["250", ", payable to the producer"]

    tab.click("The words")
    expect tab.texts(css(".motion p")).join("\n") == season.rail[3].words.text
  })
}

test "a wording shows who counts toward it, who could qualify it, and at what cost" {
  play(() => {
    season = winter()
    tab = season.office.client.open_tab(season.rail[0].address)
    expect tab.texts(css(".supporters li")) == ["Biggar", "Kindersley"]
    expect tab.texts(css(".outlook")) == ["Any one of these branches, by adopting it."]
    expect tab.texts(css(".camp h3, .camp li")) == [
      "Not counting toward any wording", "Rosetown (defeated it)", "Weyburn",
      "Would leave B short of qualifying", "Melfort", "Tisdale", "Unity",
      "Would leave D", "Wadena",
    ]

    tab.click(css("#wording-D"))
    expect tab.texts(css(".outlook")) == ["Any 2 of these branches, by adopting it."]
    expect tab.texts(css(".camp li"))
      == ["Rosetown", "Weyburn", "Biggar", "Kindersley", "Melfort", "Tisdale", "Unity"]

    tab.click(css("#wording-B"))
    expect tab.has_text(css(".outlook"), "none to spare") and tab.count(css(".camp")) == 0
    tab.visit(season.drying.address)
    expect tab.texts(css(".outlook")) == ["It has 1 branch to spare."]
  })
}

test "a rival with a branch to spare is flagged, if the branches that are needed could sink it" {
  play(() => {
    season = winter()
    season.branch("Weyburn").carry(season.rail[1], "2027-02-20")
    tab = season.office.client.open_tab(season.rail[0].address)
    expect tab.texts(css(".camp h3"))[1..] == ["Would leave B", "Would leave D"]

    tab.click(css("#wording-D"))
    expect tab.texts(css(".camp h3"))[1..]
      == ["Would leave A", "Would leave B short of qualifying, if 2 of them did"]
    for name in ["Weyburn", "Unity"] { season.branch(name).carry(season.rail[3], "2027-02-21") }
    wait(15s)
    expect tab.texts(css("#wording-B .verdict, #wording-D .verdict")) == ["One short", "Qualified"]
  })
}

test "once voting has closed, nobody is said to be able to qualify a wording" {
  play(() => {
    season = winter()
    wait(69h)
    tab = season.branch("Unity").client.open_tab(season.rail[0].address)
    expect tab.texts(css(".outlook")) == ["Voting has closed, and it's 1 branch short."]
    expect tab.count(css(".camp")) == 0 and tab.count(css("tbody button")) == 0
  })
}

test "the record says what each vote counts for, and a secretary strikes out their own" {
  play(() => {
    season = winter()
    tab = season.branch("Unity").client.open_tab(season.rail[0].address)
    expect record_rows(tab) == [
      "Wadena | Feb 9, 2027 | D | 12–3 | Carried",
      "Unity | Jan 20, 2027 | B | 12–3 | Carried",
      "Tisdale | Jan 20, 2027 | B | 12–3 | Carried",
      "Melfort | Jan 20, 2027 | B | 12–3 | Carried",
      "Weyburn | Jan 8, 2027 | C | 12–3 | Struck out",
      "Rosetown | Dec 2, 2026 | A | 4–9 | Defeated",
      "Unity | Nov 18, 2026 | A | 12–3 | Carried, since replaced",
      "Kindersley | Nov 18, 2026 | A | 12–3 | Carried",
      "Biggar | Nov 18, 2026 | A | 12–3 | Carried",
    ]
    expect tab.count(css("tbody button")) == 2

    tab.click("Strike out the vote of Jan 20, 2027 on B")
    tab.type("Reason", "It was only tabled")
    tab.click("Strike it out")
    expect tab.is_visible("Struck out by unity, Mar 1, 2027: It was only tabled")
    expect record_rows(tab)[6] == "Unity | Nov 18, 2026 | A | 12–3 | Carried"
    expect tab.texts(css(".node .verdict")) == ["Qualified", "One short", "2 short", "3 short"]
  })
}

test "a wording that needs every branch can be qualified, and a struck-out defeat isn't mentioned" {
  play(() => {
    biggar = open_office(branches_needed: 1).add_branch("Biggar")
    a = biggar.propose(saying("Buy cars"))
    biggar.defeat(a, "2027-02-10")
    biggar.client.send(Server.votes.strike_out(1, "Wrong motion"))
    expect biggar.client.open_tab(a.address).texts(css(".camp li")) == ["Biggar"]
  })
}

test "a wording that needs more branches than there are says so, and its meter is a bar" {
  play(() => {
    biggar = open_office(branches_needed: 30).add_branch("Biggar")
    a = biggar.propose(saying("Buy cars"))
    biggar.carry(a, "2027-02-10")
    tab = biggar.client.open_tab(a.address)
    expect tab.texts(css(".outlook"))
      == ["Nobody yet, since the cooperative lists only 1 open branch."]
    expect tab.attribute(css("progress"), "max") == "30" and tab.is_visible("1 of 30")
  })
}
