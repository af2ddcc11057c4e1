// Motions to rescind, in the smaller season that's described in season.tests.
import server/scenarios { wait }
import ./account { joined }
import ./agenda
import ./coop { Office, minutes_of }
import ./main { play }
import ./season { prairie }
import ./votes

with scenarios

// The letters of the agenda's items, and of those that are held back.
fn placings(office: Office) -> (List<Text>, List<Text>) {
  business = office.client.send(Server.agenda.of_meeting(none)) else panic("a meeting was called")
  (business.items.map(it => it.letter), business.held_back.map(it => it.letter))
}

test "a rescinded wording is held back, until the motion is struck out or it's carried again" {
  play(() => {
    season = prairie()
    season.unity.rescind(season.rail_b, "2027-02-20")
    expect season.counts() == [2, 2, 2] and placings(season.office) == ([], ["B"])
    expect season.office.close_on("2027-02-19") fails e and e.message.contains("February 20, 2027")

    if each(false, true) {
      season.unity.client.send(Server.votes.strike_out(9, "It was only tabled"))
    } else {
      season.unity.carry(season.rail_b, "2027-02-25")
    }

    expect season.counts() == [2, 3, 2] and placings(season.office) == (["B"], [])
  })
}

test "a motion to rescind is refused unless the branch counted toward that wording on its day" {
  play(() => {
    season = prairie()
    for (secretary, proposal, held_on) in [
      (season.unity, season.rail_a, "2027-02-20"),
      (season.unity, season.rail_b, "2027-01-19"),
      (season.rosetown, season.rail_b, "2027-02-20"),
    ] {
      for in_favour in [2, 9] {
        rescinding = secretary.rescinding(proposal, minutes_of(held_on, in_favour, 4))
        expect secretary.client.send(rescinding) fails e and e.message.contains("wasn't counting")
      }
    }

    season.unity.client.send(season.unity.rescinding(season.rail_a, minutes_of("2026-12-10", 8, 1)))
    expect season.counts() == [2, 3, 2]
    season.unity.client.send(Server.votes.strike_out(6, "We had no quorum"))
    expect season.counts() == [2, 2, 2]
  })
}

test "a motion to rescind is never a double entry of a vote to adopt, but can be of another" {
  play(() => {
    season = prairie()
    (unity, b, minutes) = (season.unity, season.rail_b, minutes_of("2027-01-20"))
    unity.client.send(unity.rescinding(b, minutes))
    expect unity.client.send(unity.rescinding(b, minutes)) fails e
      and e.message.contains("already been recorded")
    expect season.counts() == [2, 2, 2]

    unity.client.send(unity.recording(b, minutes))
    expect season.counts() == [2, 3, 2]
  })
}

test "a motion to rescind takes a secretary, a day that has come, and an open meeting" {
  play(() => {
    season = prairie()
    (unity, b) = (season.unity, season.rail_b)
    rescinding = unity.rescinding(b, minutes_of("2027-02-20"))
    expect joined("mo").send(rescinding) fails e and e.kind is :forbidden
    expect season.biggar.client.send(rescinding) fails e and e.message.contains("of another branch")
    expect unity.rescind(b, "2027-03-02") fails e and e.message.contains("before it's held")
    wait(72h)
    expect unity.client.send(rescinding) fails e and e.message.contains("Voting has closed")
    expect season.counts() == [2, 3, 2]
  })
}
