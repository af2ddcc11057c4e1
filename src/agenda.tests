// These start from the seasons that are described in season.tests.
import calls { Edit }
import test_tabs { css }
import server/scenarios { wait }
import ../share/schedules { Schedule }
import ../share/words { Words }
import ./branches
import ./coop { Office, Proposal, day, joined, march_schedule, open_office, saying }
import ./main { play }
import ./meetings
import ./season { prairie, winter }

with scenarios

const rail = "Penalties for late rail cars"
const drying = "Grain dryers at northern elevators"

fn place_all(office: Office, proposals: [Proposal]) {
  for proposal in proposals { office.client.send(Server.agenda.place(proposal.id)) }
}

fn titles(office: Office) -> List<Text> { office.agenda().items.map(item => item.title) }

test "only a qualified wording is placed, and only once, even if its parent or variation is qualified" {
  play(() => {
    season = winter()
    for short in [season.rail[0], season.rail[2], season.rail[3], season.grading] {
      expect place_all(season.office, [short]) fails e
        and e.message.contains("doesn't have enough branches")
    }

    place_all(season.office, [season.drying, season.rail[1], season.drying])
    expect titles(season.office) == [drying, rail]
  })
}

test "a placed wording is held back while it's short, and then returns to its place" {
  play(() => {
    season = winter()
    (office, unity) = (season.office, season.branch("Unity"))
    place_all(office, [season.rail[1], season.drying])
    unity.carry(season.rail[3], "2027-02-20")
    expect titles(office) == [drying]
    unity.carry(season.rail[1], "2027-02-27")
    expect titles(office) == [rail, drying]

    _ = office.client.send(
      Server.meetings.change(office.meeting_id, Edit.of(march_schedule(3), march_schedule(4)))
    )
    expect titles(office) == [drying]
  })
}

test "a held-back wording keeps its place while the others are moved around it" {
  play(() => {
    season = winter()
    (office, unity) = (season.office, season.branch("Unity"))
    for name in ["Biggar", "Unity"] { season.branch(name).carry(season.grading, "2027-02-20") }
    place_all(office, [season.drying, season.rail[1], season.grading])
    unity.carry(season.rail[3], "2027-02-20")
    office.client.send(Server.agenda.move(season.grading.id, season.drying.id))
    unity.carry(season.rail[1], "2027-02-27")
    expect titles(office) == ["A second opinion on grades", drying, rail]
  })
}

test "a past agenda isn't changed by next year's number, branches or votes" {
  play(() => {
    season = winter()
    office = season.office
    place_all(office, [season.drying, season.rail[1]])
    wait(120h)
    reading = Server.agenda.of_meeting(office.meeting_id)
    as_held = office.client.send(reading)

    next = Schedule {
      ..march_schedule(each(1, 5)),
      held_on: day("2028-03-05"),
      closes_on: day("2028-02-01"),
    }

    next_office = Office {
      meeting_id: office.client.send(Server.meetings.call(next)),
      client: office.client,
    }

    outlook = next_office.add_branch("Outlook")
    outlook.carry(outlook.propose(season.rail[0].words), "2027-03-06")
    expect outlook.carry(season.rail[0], "2027-03-02") fails e
      and e.message.contains("Voting has closed")
    expect office.client.send(reading) == as_held and titles(office).is_empty()
  })
}

test "a past agenda gives its branches their present names, in their new order" with test_tabs {
  play(() => {
    season = prairie()
    wait(120h)
    renaming = Server.branches.rename(season.unity.branch_id, Edit.of("Unity", "Adanac"))
    _ = season.office.client.send(renaming)
    expect season.biggar.client.open_tab("/agenda").texts(css(".carried-by"))
      == ["Wording B, carried in these words by Adanac, Melfort and Tisdale."]
  })
}

test "only the general secretary arranges the agenda, and not once the meeting has been held" {
  play(() => {
    season = winter()
    (office, id) = (season.office, season.drying.id)
    changes = [Server.agenda.place(id), Server.agenda.move(id, none), Server.agenda.take_off(id)]
    for change in changes {
      expect season.branch("Tisdale").client.send(change) fails e and e.kind is :forbidden
    }

    wait(116h)
    place_all(office, [season.drying, season.rail[1]])
    office.client.send(Server.agenda.move(id, none))
    expect office.client.send(Server.agenda.move(id, season.grading.id)) fails e
      and e.message.contains("has changed")

    wait(1h)
    for change in changes {
      expect office.client.send(change) fails e and e.message.contains("has been held")
    }

    expect titles(office) == [rail, drying]
  })
}

fn headings(office: Office) -> List<Text> { office.agenda().items.map(item => Text(item.heading)) }

test "only the general secretary writes a heading, on a placed wording, until the meeting is held" {
  play(() => {
    season = winter()
    (office, id) = (season.office, season.drying.id)
    writing = Server.agenda.set_heading(id, Edit.of("", "Dryers"))
    expect office.client.send(writing) fails e and e.message.contains("isn't on the agenda")
    place_all(office, [season.drying])
    expect season.branch("Tisdale").client.send(writing) fails e and e.kind is :forbidden

    wait(116h)
    _ = office.client.send(writing)
    wait(1h)
    expect office.client.send(Server.agenda.set_heading(id, Edit.of("Dryers", ""))) fails e
      and e.message.contains("has been held")
    expect headings(office) == ["Dryers"]
  })
}

test "a heading moves with its item, and one that shows nothing is dropped" {
  play(() => {
    season = winter()
    (office, id) = (season.office, season.drying.id)
    place_all(office, [season.drying, season.rail[1]])
    _ = office.client.send(Server.agenda.set_heading(id, Edit.of("", "Dryers")))
    office.client.send(Server.agenda.move(id, none))
    place_all(office, [season.drying])
    expect headings(office) == ["", "Dryers"]

    for blank in ["\t\n", "\u{a0}\u{3000}", "\u{200b}", "\u{200d}\u{1}"] {
      _ = office.client.send(Server.agenda.set_heading(id, Edit.of(headings(office)[1], blank)))
      expect headings(office) == ["", ""]
    }
  })
}

// ## Through the page
// The sortable list needs a real browser, which can be slow to start.

test "the general secretary places two wordings, reorders them, and takes one off" with test_tabs {
  set_time_limit(120s)
  play(() => {
    season = winter()
    tab = season.office.client.open_tab("/agenda")
    expect tab.texts(css(".waiting a")) == [rail, drying]
    tab.click("Place {rail}, wording B")
    tab.click("Place {drying}, wording A")
    expect tab.texts(css(".item h3")) == ["1. {rail}", "2. {drying}"]
    expect tab.texts(css(".item .motion p")).join("\n")
      == "{season.rail[1].words.text}\n{season.drying.words.text}"
    expect tab.texts(css(".carried-by"))[0]
      == "Wording B, carried in these words by Melfort, Tisdale and Unity."
    expect tab.is_visible("No qualified wording is waiting.")

    tab.press_in(css(".running-order li:first-child > button:first-child"), "enter")
    for key in ["arrowdown", "enter"] { tab.press(key) }
    expect tab.texts(css(".item h3")) == ["1. {drying}", "2. {rail}"]

    tab.click("Take off {drying}, wording A")
    expect tab.texts(css(".item h3")) == ["1. {rail}"] and tab.texts(css(".waiting a")) == [drying]
    tab.click("Resolutions")
    expect tab.texts(css(".verdict"))
      == ["One short", "On agenda", "3 short", "2 short", "Qualified", "2 short"]
  })
}

test "a member's open agenda drops a wording when one of its branches leaves it" with test_tabs {
  set_time_limit(120s)
  play(() => {
    season = winter()
    place_all(season.office, [season.rail[1], season.drying])
    tab = season.branch("Biggar").client.open_tab("/agenda")
    season.branch("Unity").carry(season.rail[0], "2027-02-20")
    wait(15s)
    expect tab.texts(css(".item h3")) == ["1. {drying}"]
    expect tab.texts(css(".held-back .letter, .held-back small"))
      == ["B", "Has 2 branches, and needs 3"]
    expect tab.texts(css(".waiting .letter")) == ["A"] and tab.count(css("aside button")) == 0

    expect season.office.client.open_tab("/").texts(css(".reminder")) == [
      "1 qualified wording is waiting to be placed. 1 placed wording has fallen short. Open the agenda",
    ]

    tab.visit(season.rail[0].address)
    expect tab.texts(css(".node .verdict")) == ["Qualified", "One short", "2 short", "3 short"]
  })
}

test "a rival wording that qualifies too is pointed out, and goes last if it's placed"
    with test_tabs {
  set_time_limit(120s)
  play(() => {
    season = winter()
    for name in ["Biggar", "Unity"] { season.branch(name).carry(season.grading, "2027-02-20") }
    season.branch("Weyburn").carry(season.rail[0], "2027-02-20")
    place_all(season.office, [season.grading, season.drying, season.rail[1]])

    tab = season.office.client.open_tab(season.rail[0].address)
    tab.click("It hasn't been placed on the agenda")
    expect tab.texts(css(".waiting .warning")) == ["Wording B is already on the agenda."]
    tab.click("Take off {drying}, wording A")
    tab.click("Take off A second opinion on grades, wording A")
    tab.click("Place {rail}, wording A")
    expect tab.texts(css(".running-order .letter")) == ["B", "A"]
  })
}

test "an item is shown under its own heading, until it's taken off" with test_tabs {
  set_time_limit(120s)
  play(() => {
    office = open_office()
    (biggar, unity) = (office.add_branch("Biggar"), office.add_branch("Unity"))
    a = biggar.propose(saying("Buy cars"))
    b = unity.vary(a, Words { title: "Sells them", text: "That we sell every car." })
    for branch in [biggar, unity] { branch.carry(b, "2027-02-10") }
    place_all(office, [b])
    (tab, reader) = (office.client.open_tab("/agenda"), joined("mo").open_tab("/agenda"))
    expect reader.texts(css(".item h3")) == ["1. Buy cars"]
      and reader.count(css("aside button")) == 0

    as_proposed = office.resolution(b)
    tab.click("Heading for Buy cars, wording B")
    tab.type("Heading", "Sale of rail cars")
    tab.click("Save")
    wait(15s)
    expect reader.texts(css(".item h3, .item .motion p"))
      == ["1. Sale of rail cars", "That we sell every car."]
    expect office.resolution(b) == as_proposed and as_proposed.title == "Buy cars"

    office.reschedule(march_schedule(3))
    wait(15s)
    expect reader.count(css(".item")) == 0
    expect reader.texts(css(".held-back a")) == ["Sale of rail cars"]
    tab.click("Heading for Sale of rail cars, wording B")
    expect tab.value("Heading") == "Sale of rail cars"
    tab.click("Cancel")
    office.reschedule(march_schedule(2))
    wait(15s)
    expect reader.texts(css(".item h3")) == ["1. Sale of rail cars"]

    tab.click("Take off Sale of rail cars, wording B")
    tab.click("Place Buy cars, wording B")
    expect tab.texts(css(".item h3")) == ["1. Buy cars"]
  })
}

test "a heading has up to 80 characters, and a blank one brings back the title" with test_tabs {
  set_time_limit(120s)
  play(() => {
    season = winter()
    place_all(season.office, [season.drying])
    (tab, longest) = (season.office.client.open_tab("/agenda"), "é".repeat(80))
    tab.click("Heading for {drying}, wording A")
    tab.type("Heading", "{longest}s")
    tab.click("Save")
    expect tab.is_visible("Keep the heading to 80 characters.") and headings(season.office) == [""]

    tab.type("Heading", longest)
    tab.click("Save")
    expect tab.texts(css(".item h3")) == ["1. {longest}"]
    tab.click("Heading for {longest}, wording A")
    tab.type("Heading", "   ")
    tab.click("Save")
    expect tab.texts(css(".item h3")) == ["1. {drying}"]
  })
}
