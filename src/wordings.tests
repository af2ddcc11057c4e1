import test_tabs { css }
import server/scenarios { wait }
import ./coop { joined, open_office, saying }
import ./main { play }
import ./resolutions
import ./screens { type_hands }

with scenarios

test "variations are lettered in order, and a withdrawn one's letter isn't used again" {
  play(() => {
    office = open_office()
    (biggar, unity) = (office.add_branch("Biggar"), office.add_branch("Unity"))
    a = biggar.propose(saying("Buy cars"))
    b = unity.vary(a, saying("Lease cars"))
    unity.client.send(Server.wordings.withdraw(unity.vary(a, saying("Borrow cars")).seen()))
    _ = biggar.vary(b, saying("Lease ten cars"))

    family = office.resolution(a).wordings
    expect family.map(it => "{it.letter} {it.proposer}") == ["A Biggar", "B Unity", "D Biggar"]
    expect family.map(it => it.parent_id else "") == ["", a.id, b.id]
  })
}

test "the same words can't be entered twice, as a variation, a resolution or a correction" {
  play(() => {
    biggar = open_office().add_branch("Biggar")
    a = biggar.propose(saying("Buy cars"))
    b = biggar.vary(a, saying("Lease cars"))
    same = Words { title: "Another title", text: " BE IT RESOLVED:\n Buy  cars. " }
    reason = "the very words of wording A of “Buy cars”"
    expect biggar.vary(b, same) fails e and e.message.contains(reason)
    expect biggar.propose(same) fails e and e.message.contains(reason)
    expect biggar.client.send(Server.wordings.correct(b.id, Edit.of(b.words, same))) fails e
      and e.message.contains(reason)

    // A wording isn't its own twin.
    retitled = Words { ..b.words, title: "Another title" }
    expect biggar.client.send(Server.wordings.correct(b.id, Edit.of(b.words, retitled))) == retitled
  })
}

test "a dash in place of a hyphen doesn't make a second wording, and is shown as it was typed"
    with test_tabs {
  play(() => {
    biggar = open_office().add_branch("Biggar")
    a = biggar.propose(Words { title: "Buy cars", text: "Buy cars - 40 of them - by 2030." })
    for text in [
      "Buy cars – 40 of them – by 2030.",
      "Buy cars—40 of them—by 2030.",
      "Buy cars--40 of them--by 2030.",
    ] {
      expect biggar.vary(a, Words { title: "Dashes", text }) fails e
        and e.message.contains("the very words of wording A")
    }

    for text in ["Buy cars, 40 of them, by 2030.", "Allow 1–2 days.", "Allow 12 days."] {
      added = biggar.propose(Words { title: "Another", text })
      expect biggar.client.open_tab(added.address).texts(css(".motion p")) == [text]
    }
  })
}

test "a ligature doesn't make a second wording, and is shown as it was typed" with test_tabs {
  play(() => {
    office = open_office()
    (biggar, unity) = (office.add_branch("Biggar"), office.add_branch("Unity"))
    (first, second) = each(("boeuf", "bœuf"), ("bœuf", "boeuf"))
    text = "Que la coopérative achète du {first}."
    a = biggar.propose(Words { title: "Beef", text })
    expect unity.vary(a, Words { title: "Respelled", text: text.replace(first, second) }) fails e
      and e.message.contains("the very words of wording A")
    expect unity.client.open_tab(a.address).texts(css(".motion p")) == [text]
  })
}

test "a levy of .5% can be a variation of one of 5%" {
  play(() => {
    office = open_office()
    (biggar, unity) = (office.add_branch("Biggar"), office.add_branch("Unity"))
    a = biggar.propose(Words { title: "Levy", text: "Set the levy as follows. 5% of sales." })
    _ = unity.vary(a, Words {
      title: "A tenth of it",
      text: "Set the levy as follows .5% of sales.",
    })

    expect office.counts(a) == [0, 0]
  })
}

test "only a secretary proposes, and only their branch edits or withdraws what they proposed" {
  play(() => {
    office = open_office()
    (biggar, unity, member) =
      (office.add_branch("Biggar"), office.add_branch("Unity"), joined("mo"))
    (a, other) = (biggar.propose(saying("Buy cars")), saying("Sell cars"))
    for outsider in [member, office.client] {
      expect outsider.send(Server.wordings.propose(office.meeting_id, biggar.branch(), Submission {
        words: other,
      })) fails e and e.kind is :forbidden

      expect outsider.send(Server.wordings.vary(a.seen(), biggar.branch(), Submission {
        words: other,
      })) fails e and e.kind is :forbidden
    }

    for outsider in [member, office.client, unity.client] {
      expect not outsider.send(Server.resolutions.one(a.resolution_id)).wordings[0].may_edit
      expect outsider.send(Server.wordings.correct(a.id, Edit.of(a.words, other))) fails e
        and e.kind is :forbidden
      expect outsider.send(Server.wordings.withdraw(a.seen())) fails e and e.kind is :forbidden
    }

    biggar.client.send(Server.wordings.withdraw(a.seen()))
    expect office.resolution(a) fails e and e.kind is :not_found
  })
}

test "a variation is written against the words that its secretary saw, which then stay" {
  play(() => {
    office = open_office()
    (biggar, unity) = (office.add_branch("Biggar"), office.add_branch("Unity"))
    var a = biggar.propose(saying("Buy cats"))
    corrected =
      biggar.client.send(Server.wordings.correct(a.id, Edit.of(a.words, saying("Buy cars"))))
    expect unity.vary(a, saying("Lease cats")) fails e and e.code == "changed_elsewhere"

    a.words = corrected
    _ = unity.vary(a, saying("Lease cars"))
    expect biggar.client.send(Server.wordings.withdraw(a.seen())) fails e
      and e.message.contains("variation")
  })
}

test "no wording is added, edited or withdrawn after the closing day" {
  play(() => {
    biggar = open_office().add_branch("Biggar")
    (a, late) = (biggar.propose(saying("Buy cars")), saying("Sell cars"))
    wait(69h)
    closed = "Voting has closed"
    expect biggar.propose(late) fails e and e.message.contains(closed)
    expect biggar.vary(a, late) fails e and e.message.contains(closed)
    expect biggar.client.send(Server.wordings.correct(a.id, Edit.of(a.words, late))) fails e
      and e.message.contains(closed)
    expect biggar.client.send(Server.wordings.withdraw(a.seen())) fails e
      and e.message.contains(closed)
  })
}

// ## Through the page

test "a secretary proposes a resolution, corrects it, and withdraws it" with test_tabs {
  play(() => {
    tab = open_office().add_branch("Biggar").client.open_tab("/")
    tab.click("Propose a resolution")
    tab.type("Title", "Hopper cars")
    tab.type("The exact words", "That we buy ten cats.")
    tab.click("Propose it")
    expect tab.texts(css("h1")) == ["Hopper cars"] and tab.texts(css(".node .count")) == ["0 of 2"]

    tab.click("Edit")
    tab.type("The exact words", "That we buy ten cars.")
    tab.click("Save")
    expect tab.texts(css(".motion p")) == ["That we buy ten cars."]

    tab.click("Withdraw")
    tab.click("Withdraw it")
    expect tab.is_visible("No branch has brought a resolution to this meeting.")
  })
}

test "a secretary records a vote on a variation of their own" with test_tabs {
  play(() => {
    office = open_office()
    (biggar, unity) = (office.add_branch("Biggar"), office.add_branch("Unity"))
    a = biggar.propose(saying("Buy cars"))
    for branch in [biggar, unity] { branch.carry(a, "2027-01-10") }

    tab = unity.client.open_tab(a.address)
    tab.click("Make a variation")
    expect tab.value("The exact words") == a.words.text
    tab.type("What it changes, in a few words", "Leases them")
    tab.click("Add the variation")
    expect tab.has_text(css("form"), "Those are the very words of wording A")

    tab.type("The exact words", "BE IT RESOLVED: Lease cars.")
    expect tab.texts(css(".changes del, .changes ins")) == ["Buy", "Lease"]
    tab.click("Our branch has voted on these words")
    type_hands(tab, "2027-03-02", 11, 2)
    tab.click("Add the variation")
    expect tab.is_visible("A vote can't be recorded before it's held.")

    type_hands(tab, "2027-02-02", 11, 2)
    expect tab.has_text(css(".consequence"), "It leaves A, which will no longer be qualified.")
    tab.click("Add the variation")
    expect tab.texts(css(".node .count")) == ["1 of 2", "1 of 2"]
    expect tab.texts(css(".supporters li")) == ["Unity"]
    expect tab.is_visible("Words fixed") and not tab.is_visible("Edit")
  })
}
