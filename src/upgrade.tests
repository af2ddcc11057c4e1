// These start the server on stores that two earlier releases wrote in scenes. Each release is named
// by the last file that it had in saved/.
import calls { Seen }
import test_tabs { css }
import server/scenarios { kill, start }
import ../share/schedules { Schedule }
import ./agenda
import ./branches
import ./coop { Office, hands_on, return_to_office, signed_in, take_name }
import ./main { play_on }
import ./meetings
import ./resolutions { Resolution }
import ./votes

with scenarios

fn all_resolutions(office: Office) -> List<Resolution> {
  office.overview().resolutions.map(it => office.client.send(Server.resolutions.one(it.id)))
}

// Each wording's text, and the branches that count toward it.
fn standings(office: Office) -> List<Text> {
  all_resolutions(office).flat_map(resolution => resolution.wordings.map(wording => {
    backers = resolution.branches.filter(it => wording.support.branch_ids.has(it.id))
    "{wording.version.words.text} {backers.map(it => Text(it.name)).join(", ")}"
  }))
}

// ## The store of release 0003
// Its meeting is on March 5, needs two branches, and had its closing day moved back to February 15.
// - "Buy cars" is placed. Biggar carried it on February 10, and Unity on February 20.
// - Biggar carried "Allow 1-2 days.", and Unity carried a variation that has a dash for the hyphen.
//   Unity also struck out a vote on the first.
// - "Melfort-Tisdale" is listed as a branch twice, once with a dash.

const store_of_0003 = embed "earlier_store/"

test "what release 0003 saved still counts, even where it would now be refused" {
  play_on(store_of_0003, () => {
    office = return_to_office()
    office.reschedule(Schedule { ..office.schedule(), place: "Humboldt Uniplex" })
    kill()
    start([])
    expect office.schedule().place == "Humboldt Uniplex"
    expect office.client.send(Server.meetings.terms_changes()).is_empty()
    expect standings(office) == [
      "BE IT RESOLVED: Buy cars. Biggar, Unity",
      "Allow 1-2 days. Biggar",
      "Allow 1–2 days. Unity",
    ]

    expect office.agenda().items.map(it => "{it.title}|{it.heading}") == ["Buy cars|"]
    expect office.client.send(Server.branches.list()).map(it => Text(it.name))
      == ["Biggar", "Melfort-Tisdale", "Melfort–Tisdale", "Unity"]
  })
}

test "an old vote after the closing day blocks only a move of that day to before it" {
  play_on(store_of_0003, () => {
    office = return_to_office()
    office.reschedule(Schedule { ..office.schedule(), branches_needed: 3 })
    expect office.close_on("2027-02-19") fails e and e.message.contains("February 20, 2027")
    office.close_on("2027-02-20")
    expect office.client.send(Server.meetings.terms_changes()).size == 2
  })
}

test "an old vote is one to adopt, and can be rescinded" {
  play_on(store_of_0003, () => {
    office = return_to_office()
    office.close_on("2027-03-03")
    unity = signed_in("unity")
    cars = unity.send(Server.resolutions.one(all_resolutions(office)[0].id))
    expect cars.entries.map(it => it.vote.purpose) == [:adopt, :adopt]

    (seen, branch) = (Seen.of(cars.wordings[0].version), Seen.of(cars.voting_for))
    unity.send(Server.votes.record(seen, branch, hands_on("2027-02-21"), :rescind))
    kill()
    start([])
    expect standings(office)[0] == "BE IT RESOLVED: Buy cars. Biggar"
  })
}

test "an old branch starts open, and can be closed and reopened" {
  play_on(store_of_0003, () => {
    office = return_to_office()
    listed = office.client.send(Server.branches.directory())
    expect listed.map(it => it.status.is_closed) == [false, false, false, false]

    before = standings(office)
    office.close_branch(listed[3].branch.id)
    kill()
    start([])
    expect standings(office)[0] == "BE IT RESOLVED: Buy cars. Biggar"
    office.reopen_branch(listed[3].branch.id)
    expect standings(office) == before
  })
}

test "an old vote or strike is still shown under its signer's present name" with test_tabs {
  play_on(store_of_0003, () => {
    office = return_to_office()
    office.close_on("2027-03-03")
    unity = signed_in("unity")
    take_name(unity, "Bo Olson")
    unity.send(Server.votes.strike_out(4, "Wrong wording"))
    take_name(unity, "Bo Berg")
    tab = office.client.open_tab("/resolutions/{all_resolutions(office)[1].id}")
    expect tab.texts(css(".record .hint")) == [
      "Entered by Bo Berg, Feb 25, 2027",
      "Struck out by Bo Berg, Feb 25, 2027: Wrong motion",
      "Entered by Bo Berg, Feb 25, 2027",
      "Struck out by Bo Olson, Mar 1, 2027: Wrong wording",
      "Entered by biggar, Feb 25, 2027",
    ]
  })
}

// ## The store of release 0006
// It has the smaller season that's described in season.tests, and these too.
// - Biggar and Melfort carried a wording with "boeuf", and Unity carried its variation with "bœuf".
// - Biggar proposed a levy whose title and words have marks that reverse "19".
// - "Cœur" and "Coeur" are both branches.

const store_of_0006 = embed "store_with_twins/"

test "twins that release 0006 told apart stay apart, and either can qualify" with test_tabs {
  play_on(store_of_0006, () => {
    office = return_to_office()
    expect standings(office)[3..5] == [
      "Que la coopérative achète du boeuf. Biggar, Melfort",
      "Que la coopérative achète du bœuf. Unity",
    ]
    expect office.client.send(Server.branches.list())
        .map(it => Text(it.name))
        .filter(it => it.starts_with("C"))
      == ["Coeur", "Cœur"]

    rosetown = signed_in("rosetown")
    beef = rosetown.send(Server.resolutions.one(all_resolutions(office)[2].id))
    (seen, branch) = (Seen.of(beef.wordings[0].version), Seen.of(beef.voting_for))
    rosetown.send(Server.votes.record(seen, branch, hands_on("2027-02-20")))

    // A scene numbers its calls, so without a key this would repeat one that wrote the store.
    placing = Server.agenda.place(beef.wordings[0].id)
    office.client.with_header("idempotency-key", "beef").send(placing)
    kill()
    start([])
    expect all_resolutions(office)[2].wordings.map(it => Int(it.support.branch_ids.size)) == [3, 1]
    expect office.client.open_tab("/agenda").texts(css(".item .motion p")).last()
      == "Que la coopérative achète du boeuf."
  })
}

test "a wording that release 0006 saved with hidden marks reads without them" with test_tabs {
  play_on(store_of_0006, () => {
    office = return_to_office()
    tab = office.client.open_tab("/resolutions/{all_resolutions(office)[3].id}")
    expect tab.texts(css("h1, .motion p")) == ["A 19 dollar levy", "Raise the levy to $19 a tonne."]
  })
}
