import calls { Edit }
import server/scenarios { wait }
import ./account { joined }
import ./coop { minutes_of, open_office, saying }
import ./main { play }
import ./people { Duties, id_of }

with scenarios

test "support stays with the words that were carried, and moves only when a branch carries others" {
  play(() => {
    office = open_office()
    (biggar, unity) = (office.add_branch("Biggar"), office.add_branch("Unity"))
    a = biggar.propose(saying("Buy cars"))
    for branch in [biggar, unity] { branch.carry(a, "2027-01-10") }
    b = unity.vary(a, saying("Lease cars"))
    expect office.counts(a) == [2, 0]

    unity.carry(b, "2027-02-10")
    biggar.defeat(b, "2027-02-11")
    unity.carry(a, "2027-02-09")
    unity.carry(unity.propose(saying("Dry grain")), "2027-02-20")
    expect office.counts(a) == [1, 1]

    unity.client.send(Server.votes.strike_out(3, "Wrong wording"))
    expect office.counts(a) == [2, 0]
    expect unity.client.send(Server.votes.strike_out(3, "Again")) fails e
      and e.message.contains("already been struck")
  })
}

test "any vote fixes a wording, even one that was lost and then struck out" {
  play(() => {
    office = open_office()
    (biggar, unity) = (office.add_branch("Biggar"), office.add_branch("Unity"))
    a = biggar.propose(saying("Buy cars"))
    unity.defeat(a, "2027-02-10")
    if each(false, true) { unity.client.send(Server.votes.strike_out(1, "Wrong day")) }

    correcting = Server.wordings.correct(a.id, Edit.of(a.words, saying("Sell cars")))
    expect biggar.client.send(correcting) fails e and e.message.contains("has voted on")
    expect biggar.client.send(Server.wordings.withdraw(a.seen())) fails e
      and e.message.contains("has voted on")
  })
}

test "only a branch's present secretary records or strikes out its votes" {
  play(() => {
    office = open_office()
    (biggar, unity) = (office.add_branch("Biggar"), office.add_branch("Unity"))
    a = biggar.propose(saying("Buy cars"))
    biggar.carry(a, "2027-02-10")
    striking = Server.votes.strike_out(1, "I don't like it")
    expect unity.client.send(striking) fails e and e.kind is :forbidden

    retiring = Edit.of(
      Duties { role: :member, branch_id: biggar.branch_id },
      Duties { role: :member, branch_id: none },
    )
    _ = office.client.send(Server.people.set_duties(id_of(office.client, "biggar"), retiring))
    for outsider in [joined("mo"), office.client, biggar.client] {
      expect outsider.send(Server.votes.record(a.seen(), minutes_of("2027-02-11"))) fails e
        and e.kind is :forbidden
      expect outsider.send(striking) fails e and e.kind is :forbidden
    }
  })
}

test "a vote is refused if it's dated tomorrow or over a year ago, or is entered twice" {
  play(() => {
    biggar = open_office().add_branch("Biggar")
    a = biggar.propose(saying("Buy cars"))
    expect biggar.carry(a, "2027-03-02") fails e and e.message.contains("before it's held")
    expect biggar.carry(a, "2026-02-28") fails e and e.message.contains("over a year ago")
    for held_on in ["2026-03-01", "2027-03-01"] { biggar.carry(a, held_on) }
    expect biggar.carry(a, "2027-03-01") fails e and e.message.contains("already been recorded")

    biggar.carry(biggar.vary(a, saying("Lease cars")), "2027-03-01")
    biggar.carry(a, "2027-03-01")
  })
}

test "a variation and the vote on it are saved together or not at all" {
  play(() => {
    office = open_office()
    biggar = office.add_branch("Biggar")
    (a, varied) = (biggar.propose(saying("Buy cars")), saying("Lease cars"))
    expect biggar.client.send(
      Server.wordings.vary(a.seen(), varied, minutes_of("2027-03-02"))
    ) fails _
    expect office.counts(a) == [0]
    _ = biggar.client.send(Server.wordings.vary(a.seen(), varied, minutes_of("2027-03-01")))
    expect office.counts(a) == [0, 1]
  })
}

test "after the closing day, no vote is recorded or struck out, even if it was held in time" {
  play(() => {
    biggar = open_office().add_branch("Biggar")
    a = biggar.propose(saying("Buy cars"))
    wait(68h)
    biggar.carry(a, "2027-03-03")
    wait(1h)
    expect biggar.carry(a, "2027-03-02") fails e and e.message.contains("Voting has closed")
    expect biggar.client.send(Server.votes.strike_out(1, "Oops")) fails e
      and e.message.contains("Voting has closed")
  })
}
