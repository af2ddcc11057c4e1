// These read back what the screens show of the season that's described in season.tests.
import test_tabs { css }
import server/scenarios { wait }
import ../share/schedules { Schedule }
import ./coop { day, joined, march_schedule, open_office, signed_in }
import ./main { play }
import ./meetings
import ./season { winter }

with scenarios, test_tabs

test "the first screen counts each wording's branches, and marks the reader's own" {
  play(() => {
    tab = winter().branch("Wadena").client.open_tab("/")
    expect tab.texts(css(".stats dd")) == ["3", "2", "0", "1"]
    expect tab.texts(css(".resolutions p")) == [
      "From Biggar. Carried in some form by 6 branches.",
      "From Tisdale. Carried in some form by 4 branches.",
      "From Rosetown. Carried in some form by 1 branch.",
    ]
    expect tab.texts(css(".standing .count"))
      == ["2 of 3", "3 of 3", "0 of 3", "1 of 3", "4 of 3", "1 of 3"]
    expect tab.texts(css(".standing:has(.ours) .letter")) == ["D", "A"]

    tab.type("Search titles", "short lines")
    expect tab.texts(css(".resolutions h2")) == ["Penalties for late rail cars"]
  })
}

test "a secretary sees what their branch could qualify, as soon as that's so" {
  play(() => {
    season = winter()
    [unity, wadena, biggar] = ["Unity", "Wadena", "Biggar"].map(
      name => season.branch(name).client.open_tab("/")
    ) else panic("there are three")
    expect wadena.texts(css(".within-reach small"))
      == ["The original. Adopting it would mean leaving D."]

    season.branch("Biggar").carry(season.grading, "2027-02-27")
    wait(15s)
    expect unity.texts(css(".within-reach a, .within-reach small")) == [
      "Penalties for late rail cars",
      "The original. Adopting it would leave B short of qualifying.",
      "A second opinion on grades",
      "The original. It's one branch short.",
    ]
    expect unity.texts(css(".stats dd")) == ["3", "2", "1", "0"]
    expect biggar.count(css(".within-reach")) == 0
  })
}

test "next year's meeting starts afresh, and this year's stays as it ended" {
  play(() => {
    season = winter()
    wait(120h)
    next = Schedule {
      ..march_schedule(5),
      held_on: day("2028-03-05"),
      closes_on: day("2028-02-01"),
    }

    var unity = season.branch("Unity")
    unity.meeting_id = season.office.client.send(Server.meetings.call(next))
    _ = unity.propose(season.grading.words)

    tab = unity.client.open_tab("/")
    expect tab.texts(css(".standing .count")) == ["0 of 5"]
    tab.click("Meetings")
    tab.click("Resolutions for 2027")
    expect tab.texts(css(".stats dd")) == ["3", "2", "0", "1"]
      and tab.count(css(".within-reach")) == 0
  })
}

test "a new cooperative's first screen says what has to happen next" {
  play(() => {
    expect signed_in("office").open_tab("/").is_visible("Call the annual meeting")
    tab = joined("mo").open_tab("/")
    expect tab.has_text(css(".empty"), "once the general secretary has called")
    _ = open_office()
    tab.reload()
    expect tab.is_visible("No branch has brought a resolution to this meeting.")
  })
}
