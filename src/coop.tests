// A small cooperative for scenes to start from, and the calls that they make most.
import calls { Edit, ExportCall, Seen }
import server/scenarios { TestClient }
import ../share/schedules { Schedule }
import ../share/words { Words }
import ./account { signed_in }
import ./branches
import ./meetings { day, march_schedule }
import ./people { invited }
import ./resolutions { Resolution }
import ./votes { ShowOfHands }
import ./wordings { Added, WordingVersion, Submission }

pub data Office { client: TestClient, meeting_id: Text }
pub data Secretary { client: TestClient, branch_id: Text, branch_name: Text, meeting_id: Text }

// A wording as it was proposed. `address` is its screen's.
pub data Proposal { resolution_id: Text, id: Text, words: Words, address: Text }

// Signs in the general secretary, who calls the meeting.
pub fn open_office(branches_needed: Int = 2) -> Office {
  client = signed_in("office")
  Office { meeting_id: client.send(Server.meetings.call(march_schedule(branches_needed))), client }
}

// Calls a later year's meeting, once this one has been held.
pub fn Office.call_next(self, year: Int = 2028) -> Office {
  schedule = Schedule {
    ..march_schedule(2),
    held_on: day("{year}-03-05"),
    closes_on: day("{year}-03-03"),
  }

  Office { meeting_id: @client.send(Server.meetings.call(schedule)), client: @client }
}

// Adds a branch and its secretary, whose name is the branch's in lower case.
pub fn Office.add_branch(self, name: Str) -> Secretary {
  branch_id = @client.send(Server.branches.add(name))
  (client, _) = invited(name.lower_ascii(), branch_id: branch_id)
  Secretary { client, branch_id, branch_name: name, meeting_id: @meeting_id }
}

pub fn Office.schedule(self) -> Schedule {
  all = @client.send(Server.meetings.list())
  copy (all.first_where(it => it.id == @meeting_id) else panic("it was called")).schedule
}

pub fn Office.reschedule(self, schedule: Schedule) {
  _ = @client.send(Server.meetings.change(@meeting_id, Edit.of(@schedule(), schedule)))
}

pub fn Office.close_on(self, closes_on: Str) {
  @reschedule(Schedule { ..@schedule(), closes_on: day(closes_on) })
}

pub fn Office.resolution(self, proposal: Proposal) -> Resolution {
  @client.send(Server.resolutions.one(proposal.resolution_id))
}

pub fn saying(title: Str) -> Words { Words { title, text: "BE IT RESOLVED: {title}." } }

pub fn Secretary.branch(self) -> Seen<Text?> { Seen.of(some(@branch_id)) }

pub fn Secretary.propose(self, proposed: Words) -> Proposal {
  Proposal(
    @client.send(Server.wordings.propose(@meeting_id, @branch(), Submission { words: proposed })),
    proposed,
  )
}

pub fn Secretary.vary(self, parent: Proposal, proposed: Words) -> Proposal {
  Proposal(
    @client.send(Server.wordings.vary(parent.seen(), @branch(), Submission { words: proposed })),
    proposed,
  )
}

pub fn Proposal.new(added: Added, proposed: Words) -> Proposal {
  address = "/resolutions/{added.resolution_id}?wording={added.letter}"
  Proposal { resolution_id: added.resolution_id, id: added.wording_id, words: proposed, address }
}

pub fn Proposal.seen(self) -> Seen<WordingVersion> {
  Seen.of(WordingVersion { id: @id, words: @words })
}

pub fn hands_on(held_on: Str, in_favour: Int = 12, against: Int = 3) -> ShowOfHands {
  ShowOfHands { held_on: day(held_on), in_favour, against, note: "" }
}

// `after` has any entries that the vote is confirmed to have been taken after.
pub fn Secretary.recording(
  self,
  proposal: Proposal,
  hands: ShowOfHands,
  after: [Int] = [],
) -> ExportCall<()> {
  Server.votes.record(proposal.seen(), @branch(), hands, :adopt, after)
}

pub fn Secretary.carry(self, proposal: Proposal, held_on: Str, after: [Int] = []) {
  @client.send(@recording(proposal, hands_on(held_on), after))
}

pub fn Secretary.defeat(self, proposal: Proposal, held_on: Str) {
  @client.send(@recording(proposal, hands_on(held_on, in_favour: 4, against: 9)))
}

pub fn Secretary.rescinding(
  self,
  proposal: Proposal,
  hands: ShowOfHands,
  after: [Int] = [],
) -> ExportCall<()> {
  Server.votes.record(proposal.seen(), @branch(), hands, :rescind, after)
}

pub fn Secretary.rescind(self, proposal: Proposal, held_on: Str) {
  @client.send(@rescinding(proposal, hands_on(held_on, in_favour: 9, against: 4)))
}

// How many branches count toward each of the resolution's wordings.
pub fn Office.counts(self, proposal: Proposal) -> List<Int> {
  @resolution(proposal).wordings.map(it => Int(it.support.branch_ids.size))
}
