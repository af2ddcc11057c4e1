// The people in a scene, and the calls that they make. season.tests has whole seasons to start
// from, and screens.tests has what's done through the page.
//
// `Server.FILE.NAME(…)` makes the call that the page would. A client's `send` sends it and returns
// the result, or fails as it would on the page. `post_call` returns the whole reply.
import calls { Edit, ExportCall, Seen }
import time
import server/scenarios {
  Checkpoint, TestClient, anonymous, as_user, becomes_true, checkpoint, last_as_reply,
}
import ../share/schedules { Schedule }
import ../share/words { Words }
import ./account
import ./agenda { Agenda }
import ./branch_minutes { BranchMinutes, Line }
import ./branches { Status }
import ./closures
import ./meetings
import ./overview { Overview }
import ./people { Duties }
import ./reset
import ./resolutions { Resolution }
import ./roles { Role }
import ./votes { ShowOfHands }
import ./wordings { Added, Submission, WordingVersion }

// ## Accounts

// The settings in `play` add a general secretary, who is `signed_in("office")`.
pub fn signed_in(name: Str) -> TestClient {
  signing_in = Server.account.sign_in("{name}@example.com", "a-password")
  as_user(name).with_login(anonymous().post_call(signing_in))
}

// Returns someone whom the general secretary has invited, and their account's id.
pub fn invited(name: Str, role: Role = :member, branch_id: Text? = none) -> (TestClient, Text) {
  (office, since) = (signed_in("office"), checkpoint())
  office.send(Server.people.invite(name, "{name}@example.com", Duties { role, branch_id }))
  anonymous().send(Server.reset.set_password(mailed_code(name, since), "a-password"))
  (signed_in(name), id_of(office, name))
}

pub fn joined(name: Str) -> TestClient { invited(name).0 }

// Returns the code that ends the link in the newest mail to them.
pub fn mailed_code(name: Str, since: Checkpoint) -> Text {
  to_them: Text = "MAIL {name.lower_ascii()}@example.com"
  expect becomes_true(20s, () => not since.outgoing_calls(to_them).is_empty())
  line = copy last_as_reply(since.outgoing_calls(to_them)).body.lines()[0]
  Text(line.cut('#').1 else panic("the mail starts with a link"))
}

pub fn id_of(office: TestClient, name: Str) -> Text {
  everyone = office.send(Server.people.list())
  copy (everyone.first_where(it => it.email == "{name}@example.com") else panic("not listed")).id
}

pub fn set_duties_of(office: TestClient, name: Str, duties: Duties) {
  id = id_of(office, name)
  everyone = office.send(Server.people.list())
  person = everyone.first_where(it => it.id == id) else panic("not listed")
  _ = office.send(Server.people.set_duties(id, Edit.of(person.duties, duties)))
}

pub fn take_name(client: TestClient, name: Str) {
  _ = client.send(Server.account.rename(Edit.of(client.send(Server.account.me()).name, name)))
}

// ## The general secretary

pub data Office { client: TestClient, meeting_id: Text }

pub fn day(text: Str) -> time.Date { time.Date.parse(text) else panic("that isn't a date") }

// Voting closes on the scene's third day, and the meeting is on its fifth.
pub fn march_schedule(branches_needed: Int = 3) -> Schedule {
  Schedule {
    held_on: day("2027-03-05"),
    closes_on: day("2027-03-03"),
    place: "Prairieland Park",
    branches_needed,
  }
}

// Signs in the general secretary, who calls the meeting.
pub fn open_office(branches_needed: Int = 2) -> Office {
  client = signed_in("office")
  Office { meeting_id: client.send(Server.meetings.call(march_schedule(branches_needed))), client }
}

// Signs them in where a meeting has already been called.
pub fn return_to_office() -> Office {
  client = signed_in("office")
  Office { meeting_id: client.send(Server.meetings.list())[0].id, client }
}

// Calls a later year's meeting, once this one has been held.
pub fn Office.call_next(self, year: Int = 2028) -> Office {
  schedule = Schedule {
    ..march_schedule(2),
    held_on: day("{year}-03-05"),
    closes_on: day("{year}-03-03"),
  }

  Office { meeting_id: @client.send(Server.meetings.call(schedule)), client: @client }
}

// Adds a branch and its secretary, whose name is the branch's in lower case.
pub fn Office.add_branch(self, name: Str) -> Secretary {
  branch_id = @client.send(Server.branches.add(name))
  (client, _) = invited(name.lower_ascii(), branch_id: branch_id)
  Secretary { client, branch_id, branch_name: name, meeting_id: @meeting_id }
}

pub fn Office.appoint(self, name: Str, branch_id: Str) {
  set_duties_of(@client, name, Duties { role: :member, branch_id })
}

pub fn Office.schedule(self) -> Schedule {
  all = @client.send(Server.meetings.list())
  copy (all.first_where(it => it.id == @meeting_id) else panic("it was called")).schedule
}

pub fn Office.reschedule(self, schedule: Schedule) {
  _ = @client.send(Server.meetings.change(@meeting_id, Edit.of(@schedule(), schedule)))
}

pub fn Office.close_on(self, closes_on: Str) {
  @reschedule(Schedule { ..@schedule(), closes_on: day(closes_on) })
}

pub fn Office.resolution(self, proposal: Proposal) -> Resolution {
  @client.send(Server.resolutions.one(proposal.resolution_id))
}

// How many branches count toward each of the resolution's wordings.
pub fn Office.counts(self, proposal: Proposal) -> List<Int> {
  @resolution(proposal).wordings.map(it => Int(it.support.branch_ids.size))
}

// This and the agenda are the latest meeting's.
pub fn Office.overview(self) -> Overview {
  @client.send(Server.overview.of_meeting(none)) else panic("a meeting was called")
}

pub fn Office.agenda(self) -> Agenda {
  @client.send(Server.agenda.of_meeting(none)) else panic("a meeting was called")
}

// The letters of the agenda's items, and of those that are held back.
pub fn Office.placings(self) -> (List<Text>, List<Text>) {
  business = @agenda()
  (business.items.map(it => it.letter), business.held_back.map(it => it.letter))
}

// ## Closing a branch

pub fn Office.status_of(self, branch_id: Str) -> Status {
  @client.send(Server.branches.one(branch_id)).status
}

// The call that a form would make if it were opened now.
pub fn Office.closing(
  self,
  branch_id: Str,
  reason: Str = "The elevator has shut",
) -> ExportCall<()> {
  named = @client.send(Server.closures.falling_short(branch_id)).map(it => it.wording_id)
  Server.closures.close(Seen.of(@status_of(branch_id)), Seen.of(named), reason)
}

pub fn Office.reopening(self, branch_id: Str, reason: Str = "Closed in error") -> ExportCall<()> {
  Server.closures.reopen(Seen.of(@status_of(branch_id)), reason)
}

pub fn Office.close_branch(self, branch_id: Str) { @client.send(@closing(branch_id)) }

pub fn Office.reopen_branch(self, branch_id: Str) { @client.send(@reopening(branch_id)) }

pub fn Office.status_history(self, branch_id: Str) -> List<Text> {
  @client.send(Server.closures.history(branch_id)).map(it => {
    "{if it.is_closing { "closed" } else { "reopened" }} {it.signed.day} {it.signed.name}: {it.reason}"
  })
}

// ## A branch secretary

pub data Secretary { client: TestClient, branch_id: Text, branch_name: Text, meeting_id: Text }

// A wording as it was proposed. `address` is its screen's.
pub data Proposal { resolution_id: Text, id: Text, words: Words, address: Text }

pub fn saying(title: Str) -> Words { Words { title, text: "BE IT RESOLVED: {title}." } }

pub fn Secretary.branch(self) -> Seen<Text?> { Seen.of(some(@branch_id)) }

pub fn Secretary.propose(self, proposed: Words) -> Proposal {
  Proposal(
    @client.send(Server.wordings.propose(@meeting_id, @branch(), Submission { words: proposed })),
    proposed,
  )
}

pub fn Secretary.vary(self, parent: Proposal, proposed: Words) -> Proposal {
  Proposal(
    @client.send(Server.wordings.vary(parent.seen(), @branch(), Submission { words: proposed })),
    proposed,
  )
}

pub fn Proposal.new(added: Added, proposed: Words) -> Proposal {
  address = "/resolutions/{added.resolution_id}?wording={added.letter}"
  Proposal { resolution_id: added.resolution_id, id: added.wording_id, words: proposed, address }
}

pub fn Proposal.seen(self) -> Seen<WordingVersion> {
  Seen.of(WordingVersion { id: @id, words: @words })
}

pub fn hands_on(held_on: Str, in_favour: Int = 12, against: Int = 3) -> ShowOfHands {
  ShowOfHands { held_on: day(held_on), in_favour, against, note: "" }
}

// `after` has any entries that the vote is confirmed to have been taken after.
pub fn Secretary.recording(
  self,
  proposal: Proposal,
  hands: ShowOfHands,
  after: [Int] = [],
) -> ExportCall<()> {
  Server.votes.record(proposal.seen(), @branch(), hands, :adopt, after)
}

pub fn Secretary.carry(self, proposal: Proposal, held_on: Str, after: [Int] = []) {
  @client.send(@recording(proposal, hands_on(held_on), after))
}

pub fn Secretary.defeat(self, proposal: Proposal, held_on: Str) {
  @client.send(@recording(proposal, hands_on(held_on, in_favour: 4, against: 9)))
}

pub fn Secretary.rescinding(
  self,
  proposal: Proposal,
  hands: ShowOfHands,
  after: [Int] = [],
) -> ExportCall<()> {
  Server.votes.record(proposal.seen(), @branch(), hands, :rescind, after)
}

pub fn Secretary.rescind(self, proposal: Proposal, held_on: Str) {
  @client.send(@rescinding(proposal, hands_on(held_on, in_favour: 9, against: 4)))
}

// ## Minutes

pub fn adopt(proposal: Proposal, in_favour: Int, against: Int) -> Line {
  fingerprint = proposal.words.fingerprint()
  Line { id: Random.below(1 << 50), wording_id: proposal.id, fingerprint, in_favour, against }
}

pub fn rescind(proposal: Proposal, in_favour: Int, against: Int) -> Line {
  Line { ..adopt(proposal, in_favour, against), purpose: :rescind }
}

pub fn Secretary.minuting(
  self,
  lines: [Line],
  on: Str = "2027-02-20",
  after: [Int] = [],
) -> ExportCall<()> {
  minutes = BranchMinutes { held_on: day(on), lines }
  Server.branch_minutes.record(@meeting_id, @branch(), minutes, after)
}

pub fn Secretary.minute(self, lines: [Line], on: Str = "2027-02-20", after: [Int] = []) {
  @client.send(@minuting(lines, on, after))
}
