import calls { Edit }
import test_tabs { css }
import server/scenarios { wait }
import ../share/words { check_code }
import ./coop { Proposal, Secretary, hands_on, id_of, joined, open_office, saying }
import ./main { play }
import ./overview
import ./people { Duties }
import ./screens { open_minutes, type_hands, type_line, type_wording }
import ./season { prairie, rail_a_choice, winter }
import ./wordings { Submission }

with scenarios

test "support stays with the words that were carried, and moves only when a branch carries others" {
  play(() => {
    office = open_office()
    (biggar, unity) = (office.add_branch("Biggar"), office.add_branch("Unity"))
    a = biggar.propose(saying("Buy cars"))
    for branch in [biggar, unity] { branch.carry(a, "2027-01-10") }
    b = unity.vary(a, saying("Lease cars"))
    expect office.counts(a) == [2, 0]

    unity.carry(b, "2027-02-10")
    biggar.defeat(b, "2027-02-11")
    unity.carry(a, "2027-02-09")
    unity.carry(unity.propose(saying("Dry grain")), "2027-02-20")
    expect office.counts(a) == [1, 1]

    unity.client.send(Server.votes.strike_out(3, "Wrong wording"))
    expect office.counts(a) == [2, 0]
    expect unity.client.send(Server.votes.strike_out(3, "Again")) fails e
      and e.message.contains("already been struck")
  })
}

test "any vote fixes a wording, even one that was lost and then struck out" {
  play(() => {
    office = open_office()
    (biggar, unity) = (office.add_branch("Biggar"), office.add_branch("Unity"))
    a = biggar.propose(saying("Buy cars"))
    unity.defeat(a, "2027-02-10")
    if each(false, true) { unity.client.send(Server.votes.strike_out(1, "Wrong day")) }

    correcting = Server.wordings.correct(a.id, Edit.of(a.words, saying("Sell cars")))
    expect biggar.client.send(correcting) fails e and e.message.contains("has voted on")
    expect biggar.client.send(Server.wordings.withdraw(a.seen())) fails e
      and e.message.contains("has voted on")
  })
}

test "only a branch's present secretary records or strikes out its votes" {
  play(() => {
    office = open_office()
    (biggar, unity) = (office.add_branch("Biggar"), office.add_branch("Unity"))
    a = biggar.propose(saying("Buy cars"))
    biggar.carry(a, "2027-02-10")
    striking = Server.votes.strike_out(1, "I don't like it")
    expect unity.client.send(striking) fails e and e.kind is :forbidden

    retiring = Edit.of(
      Duties { role: :member, branch_id: biggar.branch_id },
      Duties { role: :member, branch_id: none },
    )
    _ = office.client.send(Server.people.set_duties(id_of(office.client, "biggar"), retiring))
    for outsider in [joined("mo"), office.client, biggar.client] {
      expect outsider.send(biggar.recording(a, hands_on("2027-02-11"))) fails e
        and e.kind is :forbidden
      expect outsider.send(striking) fails e and e.kind is :forbidden
    }
  })
}

test "a vote that's meant for another branch is recorded for neither" {
  play(() => {
    office = open_office()
    (biggar, unity) = (office.add_branch("Biggar"), office.add_branch("Unity"))
    a = biggar.propose(saying("Buy cars"))
    moved = Secretary { ..biggar, client: unity.client }
    expect moved.carry(a, "2027-02-10") fails e and e.message.contains("of another branch")
    expect moved.vary(a, saying("Lease cars")) fails e and e.message.contains("of another branch")
    expect moved.propose(saying("Dry grain")) fails e and e.message.contains("of another branch")
    expect office.counts(a) == [0]
  })
}

test "a vote is refused if it's dated tomorrow or over a year ago, or is entered twice" {
  play(() => {
    biggar = open_office().add_branch("Biggar")
    a = biggar.propose(saying("Buy cars"))
    expect biggar.carry(a, "2027-03-02") fails e and e.message.contains("before it's held")
    expect biggar.carry(a, "2026-02-28") fails e and e.message.contains("over a year ago")
    for held_on in ["2026-03-01", "2027-03-01"] { biggar.carry(a, held_on) }
    expect biggar.carry(a, "2027-03-01") fails e and e.message.contains("already been recorded")

    biggar.carry(biggar.vary(a, saying("Lease cars")), "2027-03-01", after: [2])
    biggar.carry(a, "2027-03-01", after: [3])

    // A vote that was struck out by mistake can be entered again.
    biggar.client.send(Server.votes.strike_out(1, "Wrong year"))
    biggar.carry(a, "2026-03-01")
  })
}

test "a variation and the vote on it are saved together or not at all" {
  play(() => {
    office = open_office()
    biggar = office.add_branch("Biggar")
    (a, varied) = (biggar.propose(saying("Buy cars")), saying("Lease cars"))
    expect biggar.client.send(Server.wordings.vary(a.seen(), biggar.branch(), Submission {
      words: varied,
      minutes: hands_on("2027-03-02"),
    })) fails _

    expect office.counts(a) == [0]
    _ = biggar.client.send(Server.wordings.vary(a.seen(), biggar.branch(), Submission {
      words: varied,
      minutes: hands_on("2027-03-01"),
    }))

    expect office.counts(a) == [0, 1]
  })
}

test "after the closing day, no vote is recorded or struck out, even if it was held in time" {
  play(() => {
    biggar = open_office().add_branch("Biggar")
    a = biggar.propose(saying("Buy cars"))
    wait(68h)
    biggar.carry(a, "2027-03-03")
    wait(1h)
    expect biggar.carry(a, "2027-03-02") fails e and e.message.contains("Voting has closed")
    expect biggar.client.send(Server.votes.strike_out(1, "Oops")) fails e
      and e.message.contains("Voting has closed")
  })
}

test "a vote from up to the last meeting's closing day is refused, with any words that it brings" {
  play(() => {
    office = open_office()
    (biggar, unity) = (office.add_branch("Biggar"), office.add_branch("Unity"))
    wait(120h)
    next = office.call_next()
    late = Submission { words: saying("Buy cars"), minutes: hands_on("2027-03-03") }
    expect biggar.client.send(
      Server.wordings.propose(next.meeting_id, biggar.branch(), late)
    ) fails e and e.message.contains("March 3, 2027")
    expect next.client.send(Server.overview.of_meeting(next.meeting_id))?.resolutions.size == 0

    in_time = Submission { ..late, minutes: hands_on("2027-03-04") }
    added = biggar.client.send(Server.wordings.propose(next.meeting_id, biggar.branch(), in_time))
    a = Proposal(added, in_time.words)
    for held_on in ["2027-02-21", "2026-01-01"] {
      expect unity.carry(a, held_on) fails e and e.message.contains("March 3, 2027")
    }

    varied = Submission { ..late, words: saying("Lease cars") }
    expect unity.client.send(Server.wordings.vary(a.seen(), unity.branch(), varied)) fails e
      and e.message.contains("March 3, 2027")
    expect next.resolution(a).wordings.map(it => it.support.branch_ids) == [[biggar.branch_id]]
  })
}

// ## Through the page

test "a secretary is told what a vote will do, and then it does that" with test_tabs {
  play(() => {
    season = winter()
    tab = season.branch("Melfort").client.open_tab(season.rail[0].address)
    tab.click("Record our vote")
    for (held_on, in_favour, expected) in [
      ("2027-02-20", 6, "Defeated. Your branch still counts toward B."),
      ("2027-02-20", 7, "A tie is a defeat. Your branch still counts toward B."),
      (
        "2027-01-19",
        8,
        "Carried, but a later vote replaces it. Your branch still counts toward B.",
      ),
      (
        "2027-01-20",
        8,
        "Carried. Your branch will count toward these words, which qualifies them. It leaves B, which will no longer be qualified.",
      ),
    ] {
      type_hands(tab, held_on, in_favour, 7)
      expect tab.texts(css(".consequence")) == [expected]
    }

    tab.type("Note (optional)", "Moved by Olson")
    tab.click(css(".order-question input"))
    tab.click("Record the vote")
    expect tab.texts(css(".node .count")) == ["3 of 3", "2 of 3", "1 of 3", "0 of 3"]
    expect tab.has_text(css(".record"), "Moved by Olson") and tab.has_text(css(".record"), "8–7")

    tab.click("Record our vote")
    type_hands(tab, "2027-02-21", 9, 0)
    expect tab.texts(css(".consequence")) == ["Carried again. Your branch still counts toward A."]
  })
}

test "no screen says that a wording will fall short, if it can spare the branch" with test_tabs {
  play(() => {
    season = prairie()
    season.rosetown.carry(season.rail_b, "2027-02-20")
    tab = season.unity.client.open_tab("/")
    expect tab.texts(css(".within-reach small"))[0]
      == "The original. Adopting it would mean leaving B."

    tab.visit(season.rail_a.address)
    tab.click("Record our vote")
    type_hands(tab, "2027-02-20", 9, 2)
    expect tab.texts(css(".consequence"))
      == ["Carried. Your branch will count toward these words, which qualifies them. It leaves B."]

    minutes = open_minutes(season.unity)
    type_line(minutes, 1, rail_a_choice, 9, 2)
    expect minutes.texts(css(".forecast li")) == [
      "Unity will count toward wording A of “Rail”.",
      "Wording A of “Rail” will become qualified.",
    ]
  })
}

test "a variation's vote that's entered late is said to move nothing, and doesn't" with test_tabs {
  play(() => {
    season = prairie()
    tab = season.unity.client.open_tab(season.rail_b.address)
    tab.click("Make a variation")
    type_wording(tab, "Leases cars", "That we lease cars.")
    tab.type("Day of your meeting", "2027-01-19")
    expect tab.texts(css(".consequence"))
      == ["Carried, but a later vote replaces it. Your branch still counts toward B."]
    tab.click("Add the variation")
    expect season.office.counts(season.rail_a) == [2, 3, 0]
  })
}

test "a mistake in a vote is explained, and what was typed stays" with test_tabs {
  play(() => {
    biggar = open_office().add_branch("Biggar")
    tab = biggar.client.open_tab(biggar.propose(saying("Buy cars")).address)
    tab.click("Record our vote")
    type_hands(tab, "2027-02-20", 0, 0)
    tab.click("Record the vote")
    expect tab.is_visible("At least one member has to have voted.")

    type_hands(tab, "2027-12-20", 9, 0)
    tab.click("Record the vote")
    expect tab.is_visible("A vote can't be recorded before it's held.")
    expect tab.value("In favour") == "9"
  })
}

test "every form for a vote shows the check code of the words that it's on" with test_tabs {
  play(() => {
    biggar = open_office().add_branch("Biggar")
    a = biggar.propose(saying("Buy cars"))
    biggar.carry(a, "2027-02-10")
    tab = biggar.client.open_tab(a.address)
    for button in ["Record our vote", "Record a motion to rescind"] {
      tab.click(button)
      expect tab.texts(css("dialog .check-code")) == ["Check code {check_code(a.words.text)}"]
      tab.click("Cancel")
    }

    for address in ["/propose", "/resolutions/{a.resolution_id}/A/vary"] {
      tab.visit(address)
      tab.type("The exact words", "Sell cars.")
      tab.click("Our branch has voted on these words")
      expect tab.texts(css(".check-code code")) == [check_code("Sell cars.")]
    }
  })
}

test "nobody but a secretary is offered the vote form" with test_tabs {
  play(() => {
    office = open_office()
    address = office.add_branch("Biggar").propose(saying("Buy cars")).address
    for reader in [office.client, joined("mo")] {
      tab = reader.open_tab(address)
      expect tab.is_visible("BE IT RESOLVED: Buy cars.") and not tab.is_visible("Record our vote")
    }
  })
}
