// Motions to rescind, in the smaller season that's described in season.tests.
import test_tabs { css }
import server/scenarios { wait }
import ./coop { hands_on, joined }
import ./main { play }
import ./screens { type_hands, unity_rows }
import ./season { prairie }
import ./votes

with scenarios

test "a rescinded wording is held back, until the motion is struck out or it's carried again" {
  play(() => {
    season = prairie()
    season.unity.rescind(season.rail_b, "2027-02-20")
    expect season.counts() == [2, 2, 2] and season.office.placings() == ([], ["B"])
    expect season.office.close_on("2027-02-19") fails e and e.message.contains("February 20, 2027")

    if each(false, true) {
      season.unity.client.send(Server.votes.strike_out(9, "It was only tabled"))
    } else {
      season.unity.carry(season.rail_b, "2027-02-25")
    }

    expect season.counts() == [2, 3, 2] and season.office.placings() == (["B"], [])
  })
}

test "a motion to rescind is refused unless the branch counted toward that wording on its day" {
  play(() => {
    season = prairie()
    for (secretary, proposal, held_on) in [
      (season.unity, season.rail_a, "2027-02-20"),
      (season.unity, season.rail_b, "2027-01-19"),
      (season.rosetown, season.rail_b, "2027-02-20"),
    ] {
      for in_favour in [2, 9] {
        rescinding = secretary.rescinding(proposal, hands_on(held_on, in_favour, 4))
        expect secretary.client.send(rescinding) fails e and e.message.contains("wasn't counting")
      }
    }

    season.unity.client.send(season.unity.rescinding(season.rail_a, hands_on("2026-12-10", 8, 1)))
    expect season.counts() == [2, 3, 2]
    season.unity.client.send(Server.votes.strike_out(6, "We had no quorum"))
    expect season.counts() == [2, 2, 2]
  })
}

test "a motion to rescind is never a double entry of a vote to adopt, but can be of another" {
  play(() => {
    season = prairie()
    (unity, b, hands) = (season.unity, season.rail_b, hands_on("2027-01-20"))
    unity.client.send(unity.rescinding(b, hands, after: [6]))
    expect unity.client.send(unity.rescinding(b, hands)) fails e
      and e.message.contains("already been recorded")
    expect season.counts() == [2, 2, 2]

    unity.client.send(unity.recording(b, hands, after: [9]))
    expect season.counts() == [2, 3, 2]
  })
}

test "a motion to rescind takes a secretary, a day that has come, and an open meeting" {
  play(() => {
    season = prairie()
    (unity, b) = (season.unity, season.rail_b)
    rescinding = unity.rescinding(b, hands_on("2027-02-20"))
    expect joined("mo").send(rescinding) fails e and e.kind is :forbidden
    expect season.biggar.client.send(rescinding) fails e and e.message.contains("of another branch")
    expect unity.rescind(b, "2027-03-02") fails e and e.message.contains("before it's held")
    wait(72h)
    expect unity.client.send(rescinding) fails e and e.message.contains("Voting has closed")
    expect season.counts() == [2, 3, 2]
  })
}

// ## Through the page

test "the record shows a motion to rescind and the vote that it undid, until it's struck out"
    with test_tabs {
  play(() => {
    season = prairie()
    season.unity.rescind(season.rail_b, "2027-02-20")
    tab = season.unity.client.open_tab(season.rail_b.address)
    expect unity_rows(tab) == [
      "Feb 20, 2027 | To rescind B | 9–4 | Carried",
      "Jan 20, 2027 | B | 12–3 | Carried, since rescinded",
      "Nov 18, 2026 | A | 12–3 | Carried, since replaced",
    ]
    expect tab.texts(css(".camp h3, .camp li")) == [
      "Not counting toward any wording", "Rosetown", "Unity (rescinded it)",
      "Would leave A", "Biggar", "Kindersley",
    ]

    tab.click("Strike out the motion of Feb 20, 2027 to rescind B")
    tab.type("Reason", "It was only tabled")
    tab.click("Strike it out")
    expect unity_rows(tab)[..2]
      == ["Feb 20, 2027 | To rescind B | 9–4 | Struck out", "Jan 20, 2027 | B | 12–3 | Carried"]
  })
}

test "a branch is marked as having rescinded a wording until it next votes on adopting it"
    with test_tabs {
  play(() => {
    season = prairie()
    season.unity.rescind(season.rail_b, "2027-02-20")
    season.unity.defeat(season.rail_b, "2027-02-19")
    season.unity.carry(season.rail_a, "2027-02-21")
    tab = season.office.client.open_tab(season.rail_b.address)
    expect tab.texts(css(".camp li")).last() == "Unity (rescinded it)"
    expect unity_rows(tab)[3] == "Jan 20, 2027 | B | 12–3 | Carried, since rescinded"

    season.unity.defeat(season.rail_b, "2027-02-22")
    tab.reload()
    expect tab.texts(css(".camp li")).last() == "Unity (defeated it)"
  })
}

test "a tied motion to rescind is defeated, which isn't a defeat of its wording" with test_tabs {
  play(() => {
    season = prairie()
    season.unity.client.send(season.unity.rescinding(season.rail_b, hands_on("2027-02-20", 6, 6)))
    tab = season.office.client.open_tab(season.rail_b.address)
    expect unity_rows(tab)[0] == "Feb 20, 2027 | To rescind B | 6–6 | Defeated"
    expect tab.texts(css(".supporters li")) == ["Melfort", "Tisdale", "Unity"]

    season.unity.carry(season.rail_a, "2027-02-21")
    tab.reload()
    expect tab.texts(css(".camp li")).last() == "Unity"
  })
}

test "a strike can leave a motion to rescind with no effect" with test_tabs {
  play(() => {
    season = prairie()
    season.unity.rescind(season.rail_b, "2027-02-20")
    season.unity.client.send(Server.votes.strike_out(6, "We had no quorum"))
    tab = season.office.client.open_tab(season.rail_b.address)
    expect unity_rows(tab)[0] == "Feb 20, 2027 | To rescind B | 9–4 | Carried, but had no effect"
    expect season.counts() == [3, 2, 2] and tab.texts(css(".camp li")).last() == "Unity"
  })
}

test "a secretary is told what a motion to rescind will do, and then it does that" with test_tabs {
  play(() => {
    season = prairie()
    tab = season.unity.client.open_tab(season.rail_b.address)
    tab.click("Record a motion to rescind")
    for (held_on, in_favour, expected) in [
      (
        "2027-01-19",
        9,
        "Your branch wasn't counting toward these words on that day, so it couldn't rescind them.",
      ),
      ("2027-02-20", 4, "A tie is a defeat. Your branch still counts toward B."),
      (
        "2027-02-20",
        9,
        "Carried. Your branch won't count toward any wording. It leaves B, which will no longer be qualified.",
      ),
    ] {
      type_hands(tab, held_on, in_favour, 4)
      expect tab.texts(css(".consequence")) == [expected]
    }

    tab.click("Record the vote")
    expect tab.texts(css(".node .count")) == ["2 of 3", "2 of 3"]
    expect unity_rows(tab)[0] == "Feb 20, 2027 | To rescind B | 9–4 | Carried"
  })
}

test "a motion to rescind is offered for any wording that the branch has carried" with test_tabs {
  play(() => {
    season = prairie()
    for reader in [season.biggar.client, season.office.client] {
      expect not reader.open_tab(season.rail_b.address).is_visible("Record a motion to rescind")
    }

    tab = season.unity.client.open_tab(season.rail_a.address)
    tab.click("Record a motion to rescind")
    type_hands(tab, "2026-12-10", 8, 1)
    expect tab.texts(css(".consequence"))
      == ["Carried, but a later vote replaces it. Your branch still counts toward B."]
  })
}

test "a late vote doesn't undo a later motion to rescind, but can leave it with no effect"
    with test_tabs {
  play(() => {
    season = prairie()
    season.unity.rescind(season.rail_b, "2027-02-20")
    tab = season.unity.client.open_tab(season.rail_b.address)
    tab.click("Record our vote")
    type_hands(tab, "2027-02-10", 9, 1)
    expect tab.texts(css(".consequence")) == [
      "Carried, but your branch has since rescinded these words, so it won't count toward them.",
    ]
    tab.click("Record the vote")
    expect season.counts() == [2, 2, 2]

    season.unity.carry(season.rail_a, "2027-02-15")
    tab.reload()
    expect tab.texts(css(".node .verdict")) == ["Qualified", "One short"]
    expect unity_rows(tab)[0] == "Feb 20, 2027 | To rescind B | 9–4 | Carried, but had no effect"

    // Another late vote would give the motion its effect back, and cost A its third branch.
    tab.click("Record our vote")
    type_hands(tab, "2027-02-16", 9, 1)
    expect tab.has_text(
      css(".consequence"),
      "them. It leaves A, which will no longer be qualified.",
    )
    tab.click("Record the vote")
    expect season.counts() == [2, 2, 2]
  })
}
