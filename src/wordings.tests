import server/scenarios { wait }
import ./account { joined }
import ./coop { open_office, saying }
import ./main { play }
import ./resolutions

with scenarios

test "variations are lettered in order, and a withdrawn one's letter isn't used again" {
  play(() => {
    office = open_office()
    (biggar, unity) = (office.add_branch("Biggar"), office.add_branch("Unity"))
    a = biggar.propose(saying("Buy cars"))
    b = unity.vary(a, saying("Lease cars"))
    unity.client.send(Server.wordings.withdraw(unity.vary(a, saying("Borrow cars")).seen()))
    _ = biggar.vary(b, saying("Lease ten cars"))

    family = office.resolution(a).wordings
    expect family.map(it => "{it.letter} {it.proposer}") == ["A Biggar", "B Unity", "D Biggar"]
    expect family.map(it => it.parent_id else "") == ["", a.id, b.id]
  })
}

test "the same words can't be entered twice, as a variation, a resolution or a correction" {
  play(() => {
    biggar = open_office().add_branch("Biggar")
    a = biggar.propose(saying("Buy cars"))
    b = biggar.vary(a, saying("Lease cars"))
    same = Words { title: "Another title", text: " BE IT RESOLVED:\n Buy  cars. " }
    reason = "the very words of wording A of “Buy cars”"
    expect biggar.vary(b, same) fails e and e.message.contains(reason)
    expect biggar.propose(same) fails e and e.message.contains(reason)
    expect biggar.client.send(Server.wordings.correct(b.id, Edit.of(b.words, same))) fails e
      and e.message.contains(reason)

    // A wording isn't its own twin.
    retitled = Words { ..b.words, title: "Another title" }
    expect biggar.client.send(Server.wordings.correct(b.id, Edit.of(b.words, retitled))) == retitled
  })
}

test "only a secretary proposes, and only their branch edits or withdraws what they proposed" {
  play(() => {
    office = open_office()
    (biggar, unity, member) =
      (office.add_branch("Biggar"), office.add_branch("Unity"), joined("mo"))
    (a, other) = (biggar.propose(saying("Buy cars")), saying("Sell cars"))
    for outsider in [member, office.client] {
      expect outsider.send(Server.wordings.propose(office.meeting_id, other, none)) fails e
        and e.kind is :forbidden
      expect outsider.send(Server.wordings.vary(a.seen(), other, none)) fails e
        and e.kind is :forbidden
    }

    for outsider in [member, office.client, unity.client] {
      expect not outsider.send(Server.resolutions.one(a.resolution_id)).wordings[0].may_edit
      expect outsider.send(Server.wordings.correct(a.id, Edit.of(a.words, other))) fails e
        and e.kind is :forbidden
      expect outsider.send(Server.wordings.withdraw(a.seen())) fails e and e.kind is :forbidden
    }

    biggar.client.send(Server.wordings.withdraw(a.seen()))
    expect office.resolution(a) fails e and e.kind is :not_found
  })
}

test "a variation is written against the words that its secretary saw, which then stay" {
  play(() => {
    office = open_office()
    (biggar, unity) = (office.add_branch("Biggar"), office.add_branch("Unity"))
    var a = biggar.propose(saying("Buy cats"))
    corrected =
      biggar.client.send(Server.wordings.correct(a.id, Edit.of(a.words, saying("Buy cars"))))
    expect unity.vary(a, saying("Lease cats")) fails e and e.code == "changed_elsewhere"

    a.words = corrected
    _ = unity.vary(a, saying("Lease cars"))
    expect biggar.client.send(Server.wordings.withdraw(a.seen())) fails e
      and e.message.contains("variation")
  })
}

test "no wording is added, edited or withdrawn after the closing day" {
  play(() => {
    biggar = open_office().add_branch("Biggar")
    (a, late) = (biggar.propose(saying("Buy cars")), saying("Sell cars"))
    wait(69h)
    closed = "Voting has closed"
    expect biggar.propose(late) fails e and e.message.contains(closed)
    expect biggar.vary(a, late) fails e and e.message.contains(closed)
    expect biggar.client.send(Server.wordings.correct(a.id, Edit.of(a.words, late))) fails e
      and e.message.contains(closed)
    expect biggar.client.send(Server.wordings.withdraw(a.seen())) fails e
      and e.message.contains(closed)
  })
}
