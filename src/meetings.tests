// A scene starts on March 1, 2027, just after three in the morning in Saskatchewan.
import test_tabs { css }
import server/scenarios { kill, move_clock, start, wait }
import ./coop {
  Office, Secretary, day, invited, joined, march_schedule, open_office, saying, set_duties_of,
  signed_in, take_name,
}
import ./main { play }
import ./people { Duties }
import ./votes

with scenarios

test "the general secretary calls a meeting, corrects a mistake, and changes it" with test_tabs {
  play(() => {
    tab = signed_in("office").open_tab("/meetings")
    tab.type("Day of the meeting", "2027-04-10")
    tab.type("Place", "Humboldt Uniplex")
    tab.type("Last day to record votes", "2027-04-11")
    tab.type("Branches needed", "4")
    tab.click("Call the meeting")
    expect tab.is_visible("Voting has to close by the day of the meeting.")

    tab.type("Last day to record votes", "2027-03-31")
    tab.click("Call the meeting")
    expect tab.texts(css(".meetings p")) == ["April 10, 2027, at Humboldt Uniplex"]
    expect tab.is_visible(
      "Voting closes on March 31, 2027, in 30 days. A wording needs 4 branches."
    )

    tab.type("Last day to record votes", "2027-03-02")
    tab.type("Branches needed", "1")
    tab.click("Save")
    expect tab.is_visible("Voting closes tomorrow. A wording needs 1 branch.")
  })
}

test "a day ends at midnight in Saskatchewan, and a meeting that has been held is fixed" {
  play(() => {
    office = signed_in("office")
    id = office.send(Server.meetings.call(march_schedule()))
    next = Schedule { ..march_schedule(), held_on: day("2028-03-05"), closes_on: day("2028-02-01") }
    for (pause, phase) in [
      (68h, Phase.open),
      (1h, Phase.closed),
      (47h, Phase.closed),
      (1h, Phase.held),
    ] {
      expect office.send(Server.meetings.call(next)) fails e
        and e.message.contains("already been called")
      wait(pause)
      expect office.send(Server.meetings.list())[0].phase == phase
    }

    expect office.send(Server.meetings.change(id, Edit.of(march_schedule(), next))) fails e
      and e.message.contains("has been held")
    _ = office.send(Server.meetings.call(next))
    expect office.send(Server.meetings.list()).map(it => it.phase) == [:open, :held]
  })
}

test "a meeting can't be called for, or moved to, a day that has passed" {
  play(() => {
    office = signed_in("office")
    past = Schedule { ..march_schedule(), held_on: day("2027-02-28"), closes_on: day("2027-02-28") }
    expect office.send(Server.meetings.call(past)) fails e and e.message.contains("has passed")
    id = office.send(Server.meetings.call(march_schedule()))
    expect office.send(Server.meetings.change(id, Edit.of(march_schedule(), past))) fails e
      and e.message.contains("has passed")
  })
}

test "a member can't call or change a meeting" with test_tabs {
  play(() => {
    ann = joined("ann")
    expect not ann.open_tab("/meetings").is_visible("Call the meeting")
    expect ann.send(Server.meetings.call(march_schedule())) fails e and e.kind is :forbidden
    id = signed_in("office").send(Server.meetings.call(march_schedule()))
    lowering = Edit.of(march_schedule(), march_schedule(1))
    expect ann.send(Server.meetings.change(id, lowering)) fails e and e.kind is :forbidden
  })
}

// ## Moving the closing day

test "the closing day isn't moved to before a vote, even a defeat, unless that's struck out" {
  play(() => {
    office = open_office()
    [biggar, unity, melfort] = ["Biggar", "Unity", "Melfort"].map(name => office.add_branch(name))
      else panic("there are three")
    a = biggar.propose(saying("Buy cars"))
    unity.defeat(a, "2027-02-20")
    biggar.carry(a, "2027-02-10")
    melfort.carry(a, "2027-02-25")
    melfort.client.send(Server.votes.strike_out(3, "Wrong motion"))

    for too_early in ["2027-02-19", "2027-02-09"] {
      expect office.close_on(too_early) fails e and e.message.contains("February 20, 2027")
    }

    expect office.schedule() == march_schedule(2)
    expect office.client.send(Server.meetings.terms_changes()).is_empty()
    office.close_on("2027-02-20")
    expect office.resolution(a).meeting.phase is :closed
  })
}

test "setting the clock back doesn't let a closing day pass the next meeting's votes" {
  play(() => {
    office = open_office()
    biggar = office.add_branch("Biggar")
    wait(120h)
    next = Secretary { ..biggar, meeting_id: office.call_next().meeting_id }
    next.carry(next.propose(saying("Buy cars")), "2027-03-04")
    move_clock(-24h)
    expect office.close_on("2027-03-04") fails e and e.message.contains("has been called")
  })
}

test "the form says why a closing day was refused, and keeps it" with test_tabs {
  play(() => {
    office = open_office()
    unity = office.add_branch("Unity")
    unity.carry(unity.propose(saying("Buy cars")), "2027-01-06")
    tab = office.client.open_tab("/meetings")
    tab.type("Last day to record votes", "2027-01-03")
    tab.click("Save")
    expect tab.is_visible(
      "A branch voted on January 6, 2027, so voting can't close before that day."
    )
    expect tab.value("Last day to record votes") == "2027-01-03"
  })
}

// ## The list of changes

test "a member sees who changed the closing day or the number needed, even after the meeting"
    with test_tabs {
  play(() => {
    (office, mo) = (open_office(), joined("mo"))
    office.reschedule(march_schedule(3))
    wait(24h)
    office.reschedule(Schedule { ..march_schedule(3), place: "Humboldt Uniplex" })
    office.close_on("2027-03-04")
    lines: List<Text> = [
      "Branches needed changed from 2 to 3.",
      "By Head Office (general secretary), Mar 1, 2027",
      "Closing day changed from March 3, 2027 to March 4, 2027.",
      "By Head Office (general secretary), Mar 2, 2027",
    ]

    expect mo.open_tab("/meetings").texts(css(".terms-changes li > *")) == lines

    wait(96h)
    _ = office.call_next()
    take_name(office.client, "Somebody Else")
    member = Duties { role: :member, branch_id: none }
    set_duties_of(invited("gail", :general_secretary).0, "office", member)
    kill()
    start([])
    tab = mo.open_tab("/meetings")
    expect tab.texts(css(".meeting h2")) == ["2028 annual meeting", "2027 annual meeting"]
    expect tab.count(css(".meeting:first-child .terms-changes")) == 0
    expect tab.texts(css(".meeting:last-child .terms-changes li > *")) == lines
  })
}

test "a save that changes both gives two lines, and changing back erases neither" with test_tabs {
  play(() => {
    office = open_office()
    tab = office.client.open_tab("/meetings")
    tab.type("Day of the meeting", "2027-03-09")
    tab.click("Save")
    expect office.schedule().held_on == day("2027-03-09") and tab.count(css(".terms-changes")) == 0

    tab.type("Last day to record votes", "2027-03-08")
    tab.type("Branches needed", "5")
    tab.click("Save")
    tab.type("Branches needed", "2")
    tab.click("Save")
    expect tab.texts(css(".terms-changes li > span")) == [
      "Closing day changed from March 3, 2027 to March 8, 2027.",
      "Branches needed changed from 2 to 5.",
      "Branches needed changed from 5 to 2.",
    ]
  })
}
