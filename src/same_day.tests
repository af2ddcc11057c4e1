// A vote that would override one that its branch carried on the same day. These start from the
// smaller season that's described in season.tests.
import test_tabs { BrowserTab, css }
import server/scenarios { wait }
import ./coop { Secretary, adopt, hands_on, rescind, saying }
import ./main { play }
import ./screens { open_minutes, open_vote, type_hands, type_line, type_wording }
import ./season { prairie, rail_a_choice, rail_b_choice }
import ./votes

with scenarios, test_tabs

const after_b = "Our meeting took the new vote after it carried wording B of “Rail”, 7–4."

fn questions(tab: BrowserTab) -> List<Text> { tab.texts(css(".order-question label")) }

fn minute_a_then_b(secretary: Secretary, against_a: Int, for_b: Int = 7, against_b: Int = 4) {
  tab = open_minutes(secretary)
  type_line(tab, 1, rail_a_choice, 10, against_a)
  type_line(tab, 2, rail_b_choice, for_b, against_b)
  expect questions(tab).is_empty()
  tab.click("Save the minutes")
  expect tab.is_visible("Resolutions that it has carried")
}

test "a mended typo doesn't move a branch, and its secretary is told how to mend it" {
  play(() => {
    season = prairie()
    (office, rosetown) = (season.office, season.rosetown)
    minute_a_then_b(rosetown, against_a: 2)
    expect office.counts(season.rail_a) == [2, 4]

    rosetown.client.send(Server.votes.strike_out(9, "It was 10–3"))
    tab = open_vote(rosetown, season.rail_a)
    type_hands(tab, "2027-02-20", 10, 3)
    for _ in 0..2 {
      tab.click("Record the vote")
      expect office.counts(season.rail_a) == [2, 4]
    }

    expect questions(tab) == [after_b]
    expect tab.has_text(css("dialog"), "strike out the later entries, and enter them all in order")

    tab.click("Cancel")
    rosetown.client.send(Server.votes.strike_out(10, "To enter it in order"))
    minute_a_then_b(rosetown, against_a: 3)
    expect office.counts(season.rail_a) == [2, 4]
  })
}

test "minutes, a motion to rescind and a variation's vote are each saved only once confirmed" {
  play(() => {
    season = prairie()
    (office, rosetown, b) = (season.office, season.rosetown, season.rail_b)
    rosetown.client.send(rosetown.recording(b, hands_on("2027-02-20", 7, 4)))
    (tab, button, counts): (BrowserTab, Text, List<Int>) = match each(0..3) {
      0 => {
        minutes = open_minutes(rosetown)
        type_line(minutes, 1, rail_a_choice, 10, 2)
        (minutes, "Save the minutes", [3, 3])
      }
      1 => {
        motion = open_vote(rosetown, b, "Record a motion to rescind")
        type_hands(motion, "2027-02-20", 9, 2)
        (motion, "Record the vote", [2, 3])
      }
      else => {
        variation = open_vote(rosetown, b, "Make a variation")
        type_wording(variation, "Leases cars", "That we lease cars.")
        (variation, "Add the variation", [2, 3, 1])
      }
    }

    tab.click(button)
    expect office.counts(b) == [2, 4] and questions(tab) == [after_b]
    tab.click(after_b)
    tab.click(button)
    expect office.counts(b) == counts
  })
}

test "a defeat, another day's vote, and minutes that end where they began aren't asked about" {
  play(() => {
    season = prairie()
    (office, rosetown, b) = (season.office, season.rosetown, season.rail_b)
    rosetown.client.send(rosetown.recording(b, hands_on("2027-02-20", 7, 4)))
    if each(false, true) {
      minute_a_then_b(rosetown, against_a: 2, for_b: 8, against_b: 3)
      expect office.counts(b) == [2, 4]
      return
    }

    (held_on, in_favour, on_a) =
      each(("2027-02-20", 2, 2), ("2027-02-19", 10, 2), ("2027-02-21", 10, 3))
    tab = open_vote(rosetown, season.rail_a)
    type_hands(tab, held_on, in_favour, 3)
    expect questions(tab).is_empty()
    tab.click("Record the vote")
    expect office.resolution(b).entries.size == 8 and office.counts(b) == [on_a, 6 - on_a]
  })
}

test "nor is a vote that a later day's outranks, though it counts if that one is struck out" {
  play(() => {
    season = prairie()
    (office, rosetown, b) = (season.office, season.rosetown, season.rail_b)
    for held_on in ["2027-02-20", "2027-02-25"] { rosetown.carry(b, held_on) }
    tab = open_vote(rosetown, season.rail_a)
    type_hands(tab, "2027-02-20", 10, 2)
    expect questions(tab).is_empty()
    tab.click("Record the vote")
    expect office.counts(b) == [2, 4]

    rosetown.client.send(Server.votes.strike_out(10, "We had no quorum"))
    expect office.counts(b) == [3, 3]
  })
}

test "minutes are asked about on each resolution, naming a motion to rescind if that was last" {
  play(() => {
    season = prairie()
    (rosetown, dryers) = (season.rosetown, season.dryers)
    rosetown.minute([
      adopt(season.rail_b, 7, 4),
      adopt(dryers, 9, 1),
      rescind(dryers, 8, 2),
      adopt(dryers, 3, 3),
    ])
    tab = open_minutes(rosetown)
    type_line(tab, 1, "Dryers, A", 9, 2)
    type_line(tab, 2, rail_a_choice, 10, 2)
    after_motion = "Our meeting took the new vote after it carried the motion to rescind wording A of “Dryers”, 8–2."
    expect questions(tab) == [after_b, after_motion]
    for question in [after_b, after_motion] {
      tab.click("Save the minutes")
      expect season.counts() == [2, 4, 2]
      tab.click(question)
    }

    tab.click("Save the minutes")
    expect season.counts() == [3, 3, 3]
  })
}

test "a vote that another secretary has just entered is asked about, whatever was confirmed before" {
  play(() => {
    season = prairie()
    (rosetown, b, has_confirmed) = (season.rosetown, season.rail_b, each(false, true))
    if has_confirmed { rosetown.minute([adopt(b, 6, 5)]) }
    tab = open_vote(rosetown, season.rail_a)
    type_hands(tab, "2027-02-20", 10, 2)
    if has_confirmed { tab.click(css(".order-question input")) }
    rosetown.minute([adopt(b, 7, 4)])

    // The page may or may not have heard of that vote by the time they press the button.
    wait(each(0s, 15s))
    for _ in 0..2 { tab.click("Record the vote") }
    expect season.counts() == [2, 4, 2] and not tab.is_checked(after_b)
    tab.click(after_b)
    tab.click("Record the vote")
    expect season.counts() == [3, 3, 2]
  })
}

test "a tick isn't kept with a draft, so it can't answer a later question" {
  play(() => {
    season = prairie()
    (rosetown, b) = (season.rosetown, season.rail_b)
    rosetown.minute([adopt(b, 6, 5)])
    tab = open_minutes(rosetown)
    type_line(tab, 1, rail_a_choice, 10, 2)
    tab.click(css(".order-question input"))
    wait(5s)
    tab.close()
    rosetown.minute([adopt(b, 7, 4)])
    again = rosetown.client.open_tab("/branches/{rosetown.branch_id}/minutes")
    again.click("Save the minutes")
    expect season.counts() == [2, 4, 2] and not again.is_checked(after_b)
  })
}

test "the question fits a phone, however long a title is" {
  play(() => {
    rosetown = prairie().rosetown
    title = "W".repeat(80)
    a = rosetown.propose(saying(title))
    rosetown.minute([adopt(rosetown.vary(a, saying("Lease cars")), 7, 4)])
    tab = open_minutes(rosetown)
    tab.resize(320, 640)
    type_line(tab, 1, "{title}, A", 9, 2)
    expect tab.bounding_box(css(".order-question label")).width > 200
    expect not tab.overflows_horizontally(css("html"))
  })
}
