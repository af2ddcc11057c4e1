// These start from the season that's described in season.tests.
import calls { Edit }
import server/scenarios { wait }
import ./coop { Office, Proposal }
import ./main { play }
import ./meetings { march_schedule }
import ./season { winter }

with scenarios

const rail = "Penalties for late rail cars"
const drying = "Grain dryers at northern elevators"

fn place_all(office: Office, proposals: [Proposal]) {
  for proposal in proposals { office.client.send(Server.agenda.place(proposal.id)) }
}

fn titles(office: Office) -> List<Text> {
  found = office.client.send(Server.agenda.of_meeting(none)) else panic("a meeting was called")
  found.items.map(item => item.title)
}

test "only a qualified wording is placed, and only once, even if its parent or variation is qualified" {
  play(() => {
    season = winter()
    for short in [season.rail[0], season.rail[2], season.rail[3], season.grading] {
      expect place_all(season.office, [short]) fails e
        and e.message.contains("doesn't have enough branches")
    }

    place_all(season.office, [season.drying, season.rail[1], season.drying])
    expect titles(season.office) == [drying, rail]
  })
}

test "a placed wording is held back while it's short, and then returns to its place" {
  play(() => {
    season = winter()
    (office, unity) = (season.office, season.branch("Unity"))
    place_all(office, [season.rail[1], season.drying])
    unity.carry(season.rail[3], "2027-02-20")
    expect titles(office) == [drying]
    unity.carry(season.rail[1], "2027-02-27")
    expect titles(office) == [rail, drying]

    _ = office.client.send(
      Server.meetings.change(office.meeting_id, Edit.of(march_schedule(3), march_schedule(4)))
    )
    expect titles(office) == [drying]
  })
}

test "only the general secretary arranges the agenda, and not once the meeting has been held" {
  play(() => {
    season = winter()
    (office, id) = (season.office, season.drying.id)
    changes = [Server.agenda.place(id), Server.agenda.move(id, none), Server.agenda.take_off(id)]
    for change in changes {
      expect season.branch("Tisdale").client.send(change) fails e and e.kind is :forbidden
    }

    wait(116h)
    place_all(office, [season.drying, season.rail[1]])
    office.client.send(Server.agenda.move(id, none))
    expect office.client.send(Server.agenda.move(id, season.grading.id)) fails e
      and e.message.contains("has changed")

    wait(1h)
    for change in changes {
      expect office.client.send(change) fails e and e.message.contains("has been held")
    }

    expect titles(office) == [rail, drying]
  })
}
