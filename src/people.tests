import test_tabs { css }
import server/scenarios { anonymous, checkpoint, kill, start }
import ./account
import ./branches
import ./coop {
  Office, Secretary, id_of, invited, mailed_code, open_office, saying, set_duties_of, signed_in,
  take_name,
}
import ./main { play }
import ./reset
import ./votes

test "the general secretary invites a secretary, moves them, and disables them"
    with scenarios, test_tabs {
  play(() => {
    office = signed_in("office")
    for name in ["Biggar", "Unity"] { _ = office.send(Server.branches.add(name)) }
    (tab, since) = (office.open_tab("/people"), checkpoint())
    tab.click("Invite someone")
    tab.type("Their name", "Ann")
    tab.type("Their email", "ann@example.com")
    tab.type("Secretary of", "Biggar")
    tab.click("Send invitation")
    expect tab.texts(css("tbody tr > :nth-child(2)")) == ["Secretary, Biggar", "General secretary"]
    anonymous().send(Server.reset.set_password(mailed_code("ann", since), "a-password"))

    ann = signed_in("ann")
    for (choice, position) in [("No branch", "Member"), ("Unity", "Secretary, Unity")] {
      tab.click("Change ann@example.com")
      tab.click("Change duties")
      tab.type("Secretary of", choice)
      tab.click("Save")
      expect ann.send(Server.account.me()).position == position
    }

    tab.click("Change ann@example.com")
    tab.click("Disable account")
    expect ann.send(Server.account.me()) fails e and e.kind is :signed_out
    expect tab.texts(css("tbody tr > :nth-child(2)")) == ["Member", "General secretary"]
  })
}

test "a secretary can't appoint themselves to another branch, or invite anyone" with scenarios {
  play(() => {
    office = signed_in("office")
    (biggar, unity) =
      (office.send(Server.branches.add("Biggar")), office.send(Server.branches.add("Unity")))
    (ann, id) = invited("ann", branch_id: biggar)
    wanted = Duties { role: :member, branch_id: unity }
    moving = Edit.of(Duties { role: :member, branch_id: biggar }, wanted)
    expect ann.send(Server.people.set_duties(id, moving)) fails e and e.kind is :forbidden
    expect ann.send(Server.people.invite("cy", "cy@example.com", wanted)) fails e
      and e.kind is :forbidden
  })
}

test "a branch that has a secretary stays, and one that's gone gets none" with scenarios {
  play(() => {
    office = signed_in("office")
    biggar = office.send(Server.branches.add("Biggar"))
    _ = invited("ann", branch_id: biggar)
    removing = Server.branches.remove(calls.Seen.of(branches.Branch { id: biggar, name: "Biggar" }))
    expect office.send(removing) fails e and e.message.contains("still has a secretary")

    inviting =
      Server.people.invite("Bo", "bo@example.com", Duties { role: :member, branch_id: "gone" })
    expect office.send(inviting) fails e and e.message == "That branch has been removed."
    expect office.send(Server.people.list()).size == 2
  })
}

test "withdrawing a secretary's invitation ends their appointment" with scenarios, test_tabs {
  play(() => {
    office = signed_in("office")
    biggar = office.send(Server.branches.add("Biggar"))
    office.send(Server.people.invite("Bo", "bo@example.com", Duties {
      role: :member,
      branch_id: biggar,
    }))

    tab = office.open_tab("/people")
    tab.click("Change bo@example.com")
    tab.click("Withdraw invitation")
    expect not office.send(Server.branches.one(biggar)).is_in_use
  })
}

test "someone who has been disabled isn't appointed from a screen that's behind" with scenarios {
  play(() => {
    (office, (_, id)) = (signed_in("office"), invited("ann"))
    biggar = office.send(Server.branches.add("Biggar"))
    office.send(Server.people.set_disabled(id, true))
    member = Duties { role: :member, branch_id: none }
    appointing =
      Server.people.set_duties(id, Edit.of(member, Duties { ..member, branch_id: biggar }))
    expect office.send(appointing) fails e and e.message.contains("disabled")
    expect office.send(Server.branches.one(biggar)).secretaries == ""
  })
}

type Step = appoint | relieve | disable | enable | invite_again

test "whatever is done to an account, a branch lists it just while it's appointed and enabled" (
  steps: [Step; 8],
) with scenarios {
  play(() => {
    office = signed_in("office")
    branch_id = office.send(Server.branches.add("Biggar"))
    secretary = Duties { role: :member, branch_id }
    inviting = Server.people.invite("Ann", "ann@example.com", secretary)
    office.send(inviting)
    id = id_of(office, "ann")

    var is_appointed = true, is_enabled = true
    for step in steps {
      duties = Duties { ..secretary, branch_id: if is_appointed { branch_id } else { none } }
      _ = match step {
        :appoint => office.post_call(Server.people.set_duties(id, Edit.of(duties, secretary)))
        :relieve => office.post_call(Server.people.set_duties(id, Edit.of(duties, Duties {
          ..duties,
          branch_id: none,
        })))
        :disable | :enable => office.post_call(Server.people.set_disabled(id, step is :disable))
        :invite_again => office.post_call(inviting)
      }

      if step is :disable | :enable { is_enabled = step is :enable }
      if step is not :enable { is_appointed = is_enabled and step is not :relieve }
      listed = office.send(Server.branches.one(branch_id)).secretaries
      expect listed == if is_appointed { "Ann" } else { "" }
    }
  })
}

test "a general secretary can disable another, even the first, but not themselves" with scenarios {
  play(() => {
    ((ann, ann_id), first) = (invited("ann", :general_secretary), signed_in("office"))
    ann.send(Server.people.set_disabled(id_of(ann, "office"), true))
    expect first.send(Server.people.list()) fails e and e.kind is :signed_out
    expect ann.send(Server.people.set_disabled(ann_id, true)) fails e and e.kind is :forbidden
  })
}

test "a general secretary can't take a secretary's name off their votes, or put another there"
    with scenarios {
  play(() => {
    office = open_office()
    biggar = office.add_branch("Biggar")
    (a, id) = (biggar.propose(saying("Buy cars")), id_of(office.client, "biggar"))
    biggar.carry(a, "2027-02-10")
    if each(false, true) { office.client.send(Server.people.set_disabled(id, true)) }

    renaming = Server.people.invite("Nobody", "biggar@example.com", Duties {
      role: :member,
      branch_id: none,
    })

    expect office.client.send(renaming) fails _
    expect office.client.send(Server.people.withdraw(id)) fails _
    expect office.resolution(a).entries.map(it => it.recorded.name) == ["biggar"]
  })
}

test "a general secretary who appoints themselves to a branch signs what they do there"
    with scenarios {
  play(() => {
    office = open_office()
    biggar = office.add_branch("Biggar")
    a = biggar.propose(saying("Buy cars"))
    biggar.carry(a, "2027-02-10")

    role = Role.general_secretary
    joining =
      Edit.of(Duties { role, branch_id: none }, Duties { role, branch_id: biggar.branch_id })
    _ = office.client.send(Server.people.set_duties(id_of(office.client, "office"), joining))
    office.client.send(Server.votes.strike_out(1, "I disagree"))
    Secretary { ..biggar, client: office.client }.defeat(a, "2027-02-11")

    signers = office.resolution(a).entries.map(
      it => "{it.recorded.name}, {it.strike.map(strike => copy strike.0.name) else "standing"}"
    )
    expect signers == ["Head Office, standing", "biggar, Head Office"]
  })
}

test "a vote and a strike keep the name and the role that their signer had at the time"
    with scenarios, test_tabs {
  play(() => {
    office = open_office()
    unity = office.add_branch("Unity")
    a = unity.propose(saying("Buy cars"))
    posing = Duties { role: :general_secretary, branch_id: unity.branch_id }
    set_duties_of(office.client, "office", posing)
    Secretary { ..unity, client: office.client }.carry(a, "2027-02-10")
    take_name(office.client, "Unity Secretary")

    entered = "Entered by Head Office (general secretary), Mar 1, 2027"
    expect unity.client.open_tab(a.address).texts(css(".record .hint")) == [entered]
    office.client.send(Server.votes.strike_out(1, "Wrong day"))
    both: List<Text> = [
      entered,
      "Struck out by Unity Secretary (general secretary), Mar 1, 2027: Wrong day",
    ]
    expect unity.client.open_tab(a.address).texts(css(".record .hint")) == both

    set_duties_of(invited("gail", :general_secretary).0, "office", Duties {
      ..posing,
      role: :member,
    })

    expect unity.client.open_tab(a.address).texts(css(".record .hint")) == both
    kill()
    start([])
    expect unity.client.open_tab(a.address).texts(css(".record .hint")) == both
  })
}
