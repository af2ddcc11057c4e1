// These read back a branch's paper, in the smaller season that's described in season.tests.
import test_tabs { css }
import server/scenarios { anonymous, wait }
import ../share/schedules { Schedule }
import ../share/words { check_code }
import ./branches
import ./coop { joined, open_office, saying, signed_in }
import ./main { play }
import ./season { prairie }

with scenarios, test_tabs

test "any member reads a branch's paper, with every wording in full and where the branch stands" {
  play(() => {
    season = prairie()
    tab = joined("mo").open_tab("/branches/{season.unity.branch_id}")
    tab.click("Meeting paper")
    expect tab.texts(css(".paper hgroup > *")) == [
      "Unity: resolutions for the 2027 annual meeting",
      "Closing day: March 3, 2027. Counts as of March 1, 2027.",
    ]
    expect tab.texts(css(".paper h3, .paper h4, .standing")) == [
      "Rail",
      "A Rail",
      "2 of 3 branches. Unity would qualify this wording by adopting it. That would leave B short of qualifying.",
      "B Raises the penalty",
      "3 of 3 branches. Unity counts toward this wording.",
      "Dryers",
      "A Dryers",
      "2 of 3 branches. Unity would qualify this wording by adopting it.",
    ]

    texts = [season.rail_a, season.rail_b, season.dryers].map(it => Text(it.words.text))
    expect tab.texts(css(".motion p")).join("\n") == texts.join("\n")
    expect tab.texts(css(".check-code code")) == texts.map(it => check_code(it))
    expect tab.texts(css(".blank")) == ["For", "Against", "For", "Against", "For", "Against"]
  })
}

test "the paper warns of a rival only if the branch's leaving would cost it its qualification" {
  play(() => {
    season = prairie()
    (unity, rosetown) = (season.unity, season.rosetown)
    reader = match each(0..3) {
      // Rosetown doesn't count toward B.
      0 => rosetown
      // B has a branch to spare.
      1 => {
        rosetown.carry(season.rail_b, "2027-02-20")
        unity
      }
      // B is short already.
      else => {
        rosetown.carry(season.rail_b, "2027-02-20")
        season.office.reschedule(Schedule { ..season.office.schedule(), branches_needed: 5 })
        for name in ["Wadena", "Weyburn"] {
          season.office.add_branch(name).carry(season.rail_a, "2027-02-20")
        }

        unity
      }
    }

    tab = reader.client.open_tab("/branches/{reader.branch_id}/paper")
    expect tab.texts(css(".standing"))[0]
      .ends_with("{reader.branch_name} would qualify this wording by adopting it.")
  })
}

test "the printout warns of a rival that has been left off it" {
  play(() => {
    season = prairie()
    tab = season.unity.client.open_tab("/branches/{season.unity.branch_id}/paper")
    tab.click("Include Rail, wording B")
    tab.set_printing(true)
    expect tab.texts(css(".standing")).map(it => it.contains("leave B short")) == [true, false]
  })
}

test "the printout has only the ticked wordings, and no menus or buttons" {
  play(() => {
    season = prairie()
    tab = joined("mo").open_tab("/branches/{season.unity.branch_id}/paper")
    tab.click("Include Rail, wording A")
    tab.set_printing(true)
    expect tab.texts(css("h3, h4")) == ["Rail", "B Raises the penalty", "Dryers", "A Dryers"]
    expect tab.texts(css("nav, a, button, label, input")).is_empty()

    tab.set_printing(false)
    for name in ["Rail, wording A", "Dryers, wording A"] { tab.click("Include {name}") }
    tab.set_printing(true)
    expect tab.texts(css("h3, h4")) == ["Rail", "A Rail", "B Raises the penalty"]
  })
}

test "the paper allows for rescinding, and once voting has closed, promises nothing" {
  play(() => {
    season = prairie()
    season.unity.rescind(season.rail_b, "2027-02-20")
    _ = season.biggar.vary(season.rail_a, saying("Buy cars"))
    address = "/branches/{season.biggar.branch_id}/paper"
    var tab = season.office.client.open_tab(address)
    expect tab.texts(css(".standing")) == [
      "2 of 3 branches. Biggar counts toward this wording.",
      "2 of 3 branches. Biggar would qualify this wording by adopting it.",
      "0 of 3 branches.",
      "2 of 3 branches. Biggar would qualify this wording by adopting it.",
    ]

    tab.close()
    wait(72h)
    tab = season.office.client.open_tab(address)
    expect tab.texts(css(".standing strong")) == ["Biggar counts toward this wording."]
    expect tab.has_text(css(".paper hgroup"), "Counts as of March 4, 2027.")
  })
}

test "a visitor gets only the sign-in form" {
  play(() => {
    tab = anonymous().open_tab("/branches/{prairie().unity.branch_id}/paper")
    expect tab.is_visible("Password") and tab.count(css(".paper")) == 0
    expect not tab.received_text().contains("Dryers")
  })
}

test "the paper is for the latest meeting, and says so if there's none or it has no business" {
  play(() => {
    client = signed_in("office")
    address = "/branches/{client.send(Server.branches.add("Unity"))}/paper"
    var tab = client.open_tab(address)
    expect tab.is_visible("No annual meeting has been called yet.")
    tab.close()

    office = open_office()
    _ = office.add_branch("Biggar").propose(saying("Buy cars"))
    wait(120h)
    _ = office.call_next()
    tab = client.open_tab(address)
    expect tab.texts(css(".paper h2, .paper .empty")) == [
      "Unity: resolutions for the 2028 annual meeting",
      "No branch has brought a resolution to this meeting.",
    ]
  })
}
