import test_tabs { css }
import server/scenarios
import ./account { joined, signed_in }
import ./main { play }

with scenarios

test "the general secretary adds, renames and removes branches" with test_tabs {
  play(() => {
    tab = signed_in("office").open_tab("/branches")
    expect tab.is_visible("No branches have been added yet.")
    for name in ["Wadena", " biggar ", "Melfort"] {
      tab.type("New branch", name)
      tab.click("Add branch")
    }

    expect tab.texts(css("tbody tr > :first-child")) == ["biggar", "Melfort", "Wadena"]
    tab.click("Rename biggar")
    tab.type("Name", "Biggar")
    tab.click("Save")
    tab.click("Remove Melfort")
    tab.click("Remove it")
    expect tab.texts(css("tbody tr > :first-child")) == ["Biggar", "Wadena"]
  })
}

test "two branches can't share a name, however it's typed" {
  play(() => {
    office = signed_in("office")
    _ = office.send(Server.branches.add("Biggar"))
    wadena = office.send(Server.branches.add("Wadena"))
    taken = "There's already a branch called Biggar."
    expect office.send(Server.branches.add(" BIGGAR")) fails e and e.message == taken
    expect office.send(Server.branches.rename(wadena, Edit.of("Wadena", "biggar"))) fails e
      and e.message == taken
  })
}

test "a member reads the list of branches, and can't change it" with test_tabs {
  play(() => {
    id = signed_in("office").send(Server.branches.add("Biggar"))
    ann = joined("ann")
    tab = ann.open_tab("/branches")
    expect tab.is_visible("Biggar")
    expect not tab.is_visible("Add branch") and not tab.is_visible("Rename Biggar")
    expect ann.send(Server.branches.add("Unity")) fails e and e.kind is :forbidden
    expect ann.send(Server.branches.rename(id, Edit.of("Biggar", "Unity"))) fails e
      and e.kind is :forbidden
    expect ann.send(Server.branches.remove(Seen.of(Branch { id, name: "Biggar" }))) fails e
      and e.kind is :forbidden
  })
}
