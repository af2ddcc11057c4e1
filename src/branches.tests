import test_tabs { css }
import server/scenarios
import ./coop { joined, signed_in }
import ./main { play }
import ./season { winter }

with scenarios

test "the general secretary adds, renames and removes branches" with test_tabs {
  play(() => {
    tab = signed_in("office").open_tab("/branches")
    expect tab.is_visible("No branches have been added yet.")
    for name in ["Wadena", " biggar ", "Melfort"] {
      tab.type("New branch", name)
      tab.click("Add branch")
    }

    expect tab.texts(css("tbody tr > :first-child")) == ["biggar", "Melfort", "Wadena"]
    tab.click("Rename biggar")
    tab.type("Name", "Biggar")
    tab.click("Save")
    tab.click("Remove Melfort")
    tab.click("Remove it")
    expect tab.texts(css("tbody tr > :first-child")) == ["Biggar", "Wadena"]
  })
}

test "two branches can't share a name, however it's typed" {
  play(() => {
    office = signed_in("office")
    _ = office.send(Server.branches.add("Biggar"))
    wadena = office.send(Server.branches.add("Wadena"))
    taken = "There's already a branch called Biggar."
    expect office.send(Server.branches.add(" BIGGAR")) fails e and e.message == taken
    expect office.send(Server.branches.rename(wadena, Edit.of("Wadena", "biggar"))) fails e
      and e.message == taken
  })
}

test "a branch isn't listed a second time because of a stray space" {
  play(() => {
    office = signed_in("office")
    _ = office.send(Server.branches.add("Swift Current"))
    expect office.send(Server.branches.add("Swift  Current")) fails e
      and e.message == "There's already a branch called Swift Current."
  })
}

test "nor because of a dash in place of a hyphen" {
  play(() => {
    office = signed_in("office")
    _ = office.send(Server.branches.add("Biggar–Unity"))
    for name in ["Biggar-Unity", "biggar -- unity", "Biggar\u{2212}Unity"] {
      expect office.send(Server.branches.add(name)) fails e
        and e.message == "There's already a branch called Biggar–Unity."
    }
  })
}

test "nor because of a ligature" {
  play(() => {
    office = signed_in("office")
    _ = office.send(Server.branches.add("Cœur"))
    expect office.send(Server.branches.add("COEUR")) fails e
      and e.message == "There's already a branch called Cœur."
    _ = office.send(Server.branches.add("Cour"))
  })
}

test "a member reads the list of branches, and can't change it" with test_tabs {
  play(() => {
    id = signed_in("office").send(Server.branches.add("Biggar"))
    ann = joined("ann")
    tab = ann.open_tab("/branches")
    expect tab.is_visible("Biggar")
    expect not tab.is_visible("Add branch") and not tab.is_visible("Rename Biggar")
    expect ann.send(Server.branches.add("Unity")) fails e and e.kind is :forbidden
    expect ann.send(Server.branches.rename(id, Edit.of("Biggar", "Unity"))) fails e
      and e.kind is :forbidden
    expect ann.send(Server.branches.remove(Seen.of(Branch { id, name: "Biggar" }))) fails e
      and e.kind is :forbidden
  })
}

test "the directory says when each branch last voted, and leads to where it stands" with test_tabs {
  play(() => {
    tab = winter().branch("Biggar").client.open_tab("/branches")
    rows = tab.texts(css("tbody tr > :nth-child(-n+3)")).chunks(3).map(cells => cells.join(" | "))
    expect rows[5..] == [
      "Unity | unity | Jan 20, 2027",
      "Wadena | wadena | Feb 9, 2027",
      "Weyburn | weyburn | Not yet",
    ]

    tab.click("Rosetown")
    expect tab.texts(css(".within-reach a")) == ["Penalties for late rail cars"]
    expect tab.texts(css(".carried li h2")) == ["A second opinion on grades"]
    expect tab.count(css(".others li")) == 2
  })
}

test "a branch that has a record can't be removed" {
  play(() => {
    season = winter()
    unity = Seen.of(Branch { id: season.branch("Unity").branch_id, name: "Unity" })
    expect season.office.client.send(Server.branches.remove(unity)) fails e
      and e.message.contains("on record")
  })
}
