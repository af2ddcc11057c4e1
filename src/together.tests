// What happens between people: screens that are behind, races, lost replies and crashes.
import calls { Edit }
import tasks
import test_tabs { css }
import server/scenarios { Call, Reply, TestClient, kill, start, wait }
import ../share/schedules { Schedule }
import ./agenda
import ./branches
import ./coop {
  Secretary, adopt, day, hands_on, id_of, invited, march_schedule, open_office, rescind, saying,
  signed_in,
}
import ./main { play }
import ./meetings
import ./people { Duties }
import ./screens { type_hands }
import ./season { prairie, winter }
import ./wordings { Submission }

with scenarios

// Sends the requests at once, and returns their replies in the order that they're given. The test
// is run with each of them starting first, and with the server's tasks in many orders.
fn race(requests: [Call]) -> List<Reply> {
  (size, lead) = (requests.size, each(0..requests.size))
  replies = simulate(only: [], () => tasks.map_index(size, i => requests[(i + lead) % size].send()))
  List.filled_by(size, i => replies[(i + size - lead) % size])
}

fn winner_of(replies: [Reply]) -> Int {
  replies.find_where(reply => reply.status() == 200) else panic("all were refused")
}

// A second secretary of the same branch.
fn deputy_of(secretary: Secretary) -> TestClient {
  invited("deputy", branch_id: secretary.branch_id).0
}

test "when an edit races a vote, one wins, and no vote lands on words that its branch didn't see" {
  play(() => {
    office = open_office()
    (biggar, unity) = (office.add_branch("Biggar"), office.add_branch("Unity"))
    a = biggar.propose(saying("Buy cars"))
    editing = Server.wordings.correct(a.id, Edit.of(a.words, saying("Sell cars")))
    voting = unity.recording(a, hands_on("2027-02-10"))
    replies = race([biggar.client.new_call(editing), unity.client.new_call(voting)])
    expect replies.count(reply => reply.status() == 200) == 1
    wording = copy office.resolution(a).wordings[0]
    expect wording.is_voted_on == (wording.version.words == a.words)
  })
}

test "of three variations that arrive at once, the two with the same words become one" {
  play(() => {
    office = open_office()
    secretaries = ["Biggar", "Unity", "Wadena"].map(name => office.add_branch(name))
    a = secretaries[0].propose(saying("Buy cars"))
    replies = race(List.filled_by(3, i => {
      submission = Submission { words: saying(if i == 1 { "Borrow cars" } else { "Lease cars" }) }
      varying = Server.wordings.vary(a.seen(), secretaries[i].branch(), submission)
      secretaries[i].client.new_call(varying)
    }))

    expect replies.count(reply => reply.contains("the very words")) == 1
    expect office.resolution(a).wordings.map(it => it.letter) == ["A", "B", "C"]
  })
}

test "a branch's two secretaries enter the same vote at once, and it's recorded once" {
  play(() => {
    office = open_office()
    biggar = office.add_branch("Biggar")
    a = biggar.propose(saying("Buy cars"))
    voting = biggar.recording(a, hands_on("2027-02-10"))
    replies = race([biggar.client.new_call(voting), deputy_of(biggar).new_call(voting)])
    expect replies.count(reply => reply.contains("already been recorded")) == 1
    expect office.resolution(a).entries.size == 1
  })
}

test "a branch's two secretaries send the same minutes at once, and they're recorded once" {
  play(() => {
    season = prairie()
    (a, rosetown) = (season.rail_a, season.rosetown)
    sending = rosetown.minuting([adopt(a, 10, 2), adopt(season.rail_b, 7, 4)])
    replies = race([rosetown.client.new_call(sending), deputy_of(rosetown).new_call(sending)])
    expect replies.count(reply => reply.contains("a double entry")) == 1
    expect season.office.resolution(a).entries.size == 8 and season.counts() == [2, 4, 2]
  })
}

test "when an edit races minutes, either it's refused or none of their lines is saved" {
  play(() => {
    season = prairie()
    (biggar, unity) = (season.biggar, season.unity)
    c = biggar.vary(season.rail_a, saying("Buy cars"))
    editing = Server.wordings.correct(c.id, Edit.of(c.words, saying("Sell cars")))
    sending = unity.minuting([adopt(season.dryers, 9, 2), adopt(c, 8, 3)])
    replies = race([biggar.client.new_call(editing), unity.client.new_call(sending)])
    expect replies.count(reply => reply.status() == 200) == 1
    expect season.counts() == if replies[0].status() == 200 { [2, 3, 0, 2] } else { [2, 2, 1, 3] }
  })
}

test "of two motions at once to rescind a branch's wording, just one is recorded" {
  play(() => {
    season = prairie()
    (b, unity) = (season.rail_b, season.unity)
    minuting = unity.minuting([rescind(b, 9, 4)])
    rescinding = unity.rescinding(b, hands_on("2027-02-20"))
    replies = race([unity.client.new_call(minuting), deputy_of(unity).new_call(rescinding)])
    expect replies.count(reply => reply.contains("couldn't rescind")) == 1
    expect season.office.resolution(b).entries.size == 7 and season.counts() == [2, 2, 2]
  })
}

test "of two wordings that a branch's secretaries carry at once for one day, the second is asked about" {
  play(() => {
    season = prairie()
    (a, rosetown) = (season.rail_a, season.rosetown)
    minuting = rosetown.minuting([adopt(a, 10, 2)])
    voting = rosetown.recording(season.rail_b, hands_on("2027-02-20"))
    replies = race([rosetown.client.new_call(minuting), deputy_of(rosetown).new_call(voting)])
    expect replies.count(reply => reply.contains("already has a carried vote")) == 1
    expect season.counts() == if replies[0].status() == 200 { [3, 3, 2] } else { [2, 4, 2] }
  })
}

test "two general secretaries call a meeting at once, and only one is called" {
  play(() => {
    offices = [signed_in("office"), invited("gail", :general_secretary).0]
    replies =
      race(List.filled_by(2, i => offices[i].new_call(Server.meetings.call(march_schedule(i + 1)))))
    winner = winner_of(replies)
    expect replies[1 - winner].contains("already been called")
    expect offices[0].send(Server.meetings.list()).map(it => it.schedule)
      == [march_schedule(winner + 1)]
  })
}

test "two general secretaries change the number needed at once, and the list has just the winner" {
  play(() => {
    office = open_office()
    offices = [copy office.client, invited("gail", :general_secretary).0]
    replies = race(List.filled_by(2, i => {
      raising = Edit.of(march_schedule(2), march_schedule(i + 3))
      offices[i].new_call(Server.meetings.change(office.meeting_id, raising))
    }))

    winner = winner_of(replies)
    [line] = office.client.send(Server.meetings.terms_changes()) else panic("one was saved")
    expect replies[1 - winner].contains("changed_elsewhere")
    expect line.now == office.schedule().terms() and line.now.branches_needed == winner + 3
    expect line.signed.name == ["Head Office", "gail"][winner]
  })
}

test "two general secretaries disable each other at once, and one is left" {
  play(() => {
    (first, (gail, gail_id)) = (signed_in("office"), invited("gail", :general_secretary))
    rival_ids = [gail_id, id_of(gail, "office")]
    offices = [first, gail]
    replies = race(
      List.filled_by(2, i => offices[i].new_call(Server.people.set_disabled(rival_ids[i], true)))
    )
    winner = winner_of(replies)
    expect offices[winner].send(Server.people.list()).count(it => it.is_disabled) == 1
  })
}

test "when a placing races a vote to leave the wording, it's either refused or held back" {
  play(() => {
    office = open_office(branches_needed: 1)
    biggar = office.add_branch("Biggar")
    a = biggar.propose(saying("Buy cars"))
    biggar.carry(a, "2027-02-10")
    leaving = biggar.recording(biggar.vary(a, saying("Lease cars")), hands_on("2027-02-11"))
    placing = Server.agenda.place(a.id)
    replies = race([office.client.new_call(placing), biggar.client.new_call(leaving)])
    business = office.agenda()
    expect replies[1].status() == 200
    expect business.items.is_empty() and business.waiting.map(it => it.letter) == ["B"]
    expect business.held_back.is_empty() == replies[0].contains("doesn't have enough branches")
  })
}

test "a heading that races its item's being taken off doesn't put it back, or outlast it" {
  play(() => {
    office = open_office(branches_needed: 1)
    biggar = office.add_branch("Biggar")
    a = biggar.propose(saying("Buy cars"))
    biggar.carry(a, "2027-02-10")
    office.client.send(Server.agenda.place(a.id))
    writing = Server.agenda.set_heading(a.id, Edit.of("", "Rail cars"))
    taking_off = Server.agenda.take_off(a.id)
    replies = race([office.client.new_call(writing), office.client.new_call(taking_off)])
    business = office.agenda()
    expect replies[1].status() == 200
    expect replies[0].status() == 200 or replies[0].contains("isn't on the agenda")
    expect business.items.is_empty() and business.waiting.map(it => Text(it.heading)) == [""]
  })
}

test "when a vote races a move of the closing day to before it, just one is saved" {
  play(() => {
    office = open_office()
    biggar = office.add_branch("Biggar")
    a = biggar.propose(saying("Buy cars"))
    earlier = Schedule { ..march_schedule(2), closes_on: day("2027-02-09") }
    closing = Server.meetings.change(office.meeting_id, Edit.of(march_schedule(2), earlier))
    voting = biggar.recording(a, hands_on("2027-02-10"))
    replies = race([biggar.client.new_call(voting), office.client.new_call(closing)])
    expect replies.count(reply => reply.status() == 200) == 1
    expect office.counts(a) == [if office.schedule() == earlier { 0 } else { 1 }]
  })
}

test "a vote that races its signer's promotion isn't signed with their old role" {
  play(() => {
    office = open_office()
    (biggar, (mo, mo_id)) = (office.add_branch("Biggar"), invited("mo"))
    a = biggar.propose(saying("Buy cars"))

    // One change makes Mo both, so there's no moment when they could vote as a plain secretary.
    promoting = Server.people.set_duties(
      mo_id,
      Edit.of(
        Duties { role: :member, branch_id: none },
        Duties { role: :general_secretary, branch_id: biggar.branch_id },
      ),
    )

    voting = biggar.recording(a, hands_on("2027-02-10"))
    replies = race([mo.new_call(voting), office.client.new_call(promoting)])
    entries = office.resolution(a).entries
    expect replies[1].status() == 200
    expect entries.size == if replies[0].status() == 200 { 1 } else { 0 }
    expect entries.all(it => it.recorded.is_general_secretary)
  })
}

test "when a closing races minutes that would qualify a wording, just one is saved" {
  play(() => {
    season = prairie()
    (office, unity) = (season.office, season.unity)
    shutting = office.closing(unity.branch_id)
    sending = unity.minuting([adopt(season.dryers, 9, 2)])
    replies = race([office.client.new_call(shutting), unity.client.new_call(sending)])
    was_closed = replies[0].status() == 200
    expect replies.count(reply => reply.status() == 200) == 1
    expect season.counts() == if was_closed { [2, 2, 2] } else { [2, 3, 3] }
    expect office.resolution(season.dryers).entries.size == if was_closed { 2 } else { 3 }
  })
}

test "of two closings and an invitation at once, one closing is saved, and no secretary is left" {
  play(() => {
    office = open_office()
    branch_id = office.client.send(Server.branches.add("Unity"))
    shutting = office.closing(branch_id)
    inviting = Server.people.invite("Ann", "ann@example.com", Duties { role: :member, branch_id })
    replies = race([inviting, shutting, shutting].map(it => office.client.new_call(it)))
    expect replies.count(reply => reply.contains("already closed")) == 1
    expect replies[0].status() == 200 or replies[0].contains("can't have a secretary")
    expect office.status_history(branch_id).size == 1
    expect office.client.send(Server.branches.one(branch_id)).secretaries == ""
  })
}

test "a closing is saved whole and once, even if the server crashes or its disk fails" {
  play(() => {
    office = open_office()
    branch_id = office.add_branch("Unity").branch_id
    shutting = office.closing(branch_id)
    same_call = office.client.with_header("idempotency-key", "closing")
    _ = simulate(() => same_call.post_call(shutting))
    listing = office.client.send(Server.branches.one(branch_id))
    expect listing.status.is_closed == listing.secretaries.is_empty()
    same_call.send(shutting)
    expect office.status_history(branch_id).size == 1
  })
}

test "a variation and its vote are saved once, even if the server crashes or its disk fails" {
  play(() => {
    office = open_office()
    biggar = office.add_branch("Biggar")
    a = biggar.propose(saying("Buy cars"))
    submission = Submission { words: saying("Lease cars"), minutes: hands_on("2027-02-10") }
    varying = Server.wordings.vary(a.seen(), biggar.branch(), submission)
    same_call = biggar.client.with_header("idempotency-key", "lease")
    _ = simulate(() => same_call.post_call(varying))
    _ = same_call.send(varying)
    expect office.counts(a) == [0, 1] and office.resolution(a).entries.size == 1
  })
}

test "minutes are saved whole and once, even if the server crashes or its disk fails" {
  play(() => {
    office = open_office()
    biggar = office.add_branch("Biggar")
    a = biggar.propose(saying("Buy cars"))
    sending = biggar.minuting([adopt(a, 9, 2), rescind(a, 8, 3), adopt(a, 7, 4)])
    same_call = biggar.client.with_header("idempotency-key", "minutes")
    _ = simulate(() => same_call.post_call(sending))
    expect office.resolution(a).entries.size is 0 | 3
    same_call.send(sending)
    expect office.counts(a) == [1] and office.resolution(a).entries.size == 3
  })
}

test "the record and the agenda are the same after a restart" {
  play(() => {
    season = winter()
    (office, b) = (season.office, season.rail[1])
    office.client.send(Server.agenda.place(b.id))
    before = (office.resolution(b), office.agenda())
    kill()
    start([])
    expect (office.resolution(b), office.agenda()) == before
    expect season.branch("Biggar").propose(b.words) fails e and e.message.contains("the very words")
  })
}

// ## Through the page

test "a vote is recorded once, whatever the network does" with test_tabs {
  play(() => {
    biggar = open_office().add_branch("Biggar")
    tab = biggar.client.open_tab(biggar.propose(saying("Buy cars")).address)
    tab.click("Record our vote")
    type_hands(tab, "2027-02-10", 9, 1)
    tab.set_network(each(:lost_request(1), :lost_reply(1), :repeat(5s)))
    tab.click("Record the vote")
    wait(45s)
    expect tab.count(css(".record tbody tr")) == 1 and tab.texts(css(".node .count")) == ["1 of 2"]
    expect not tab.is_visible("Record the vote")
  })
}

test "a secretary is stopped if the wording is edited while they type in their vote"
    with test_tabs {
  play(() => {
    office = open_office()
    (biggar, unity) = (office.add_branch("Biggar"), office.add_branch("Unity"))
    a = biggar.propose(saying("Buy cars"))
    tab = unity.client.open_tab(a.address)
    tab.click("Record our vote")
    type_hands(tab, "2027-02-10", 9, 1)
    _ = biggar.client.send(Server.wordings.correct(a.id, Edit.of(a.words, saying("Sell cars"))))

    // The page may or may not have heard of the edit by the time they press the button.
    wait(each(0s, 15s))
    tab.click("Record the vote")
    expect tab.has_text(css("dialog"), "since") and office.counts(a) == [0]
    expect tab.texts(css(".quoted p")) == ["BE IT RESOLVED: Sell cars."]
  })
}

test "an editor whose wording has just been voted on is told, and keeps their text" with test_tabs {
  play(() => {
    office = open_office()
    (biggar, unity) = (office.add_branch("Biggar"), office.add_branch("Unity"))
    a = biggar.propose(saying("Buy cars"))
    tab = biggar.client.open_tab(a.address)
    tab.click("Edit")
    tab.type("The exact words", "That we sell the cars.")
    unity.defeat(a, "2027-02-10")
    wait(15s)
    expect tab.has_text(css(".alert"), "You can't edit this wording now")
      and tab.is_disabled("Save")
    expect tab.value("The exact words") == "That we sell the cars."
  })
}

test "a wording isn't placed if a branch's vote to leave it gets there first" with test_tabs {
  play(() => {
    season = winter()
    tab = season.office.client.open_tab("/agenda")
    tab.set_network(:late_request(2s))
    tab.click("Place Penalties for late rail cars, wording B")
    season.branch("Unity").carry(season.rail[3], "2027-02-20")
    wait(10s)
    expect tab.has_text(css("body"), "doesn't have enough branches now")
    expect tab.count(css(".item, .held-back")) == 0
  })
}

test "a vote form that's left open past the closing day says why it can't be sent" with test_tabs {
  play(() => {
    biggar = open_office().add_branch("Biggar")
    address = biggar.propose(saying("Buy cars")).address
    wait(68h + 55m)
    tab = biggar.client.open_tab(address)
    expect tab.has_text(css("main"), "Voting closes tonight.")
    tab.click("Record our vote")
    type_hands(tab, "2027-03-03", 9, 1)
    wait(6m)
    expect tab.is_disabled("Record the vote")
    expect tab.has_text(css("dialog"), "Voting has closed")
  })
}
