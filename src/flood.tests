// Nothing limits how much one secretary enters, and nobody else can remove it. So the screens have
// to stay quick however much there is. A test's CPU limit counts steps, and doesn't read a clock.
import calls { Seen }
import tasks
import server/backend
import server/saved_state
import ./agenda
import ./branch_minutes { BranchMinutes, Line }
import ./branches
import ./closures
import ./coop { day, hands_on, march_schedule, saying }
import ./overview
import ./papers
import ./resolutions
import ./state { Branch, Entry, Meeting, Resolution, Signature, State, StatusChange, Wording }

const now = day("2027-03-01").start_of_day() + 12h

// Mo is the secretary of branch 0, which has proposed resolution "0" as wording "0".
fn large_cooperative() -> State {
  var db = State {}
  for number in 0..300 {
    db.branches.insert("{number}", Branch { name: "Branch {number}" })
  }

  db.names.insert("mo", "Mo")
  db.secretaries.insert("mo", "0")
  db.meetings.insert("2027", Meeting { schedule: march_schedule() })
  _ = add_wording(edit db, "0")
  db
}

fn add_wording(edit db: State, resolution_id: Str) -> Text {
  id = "{db.wordings.size()}"
  number = (db.resolutions.get(resolution_id)?.last_number else 0) + 1
  db.resolutions.put(resolution_id, Resolution { meeting_id: "2027", last_number: number })
  db.wordings.insert(id, Wording {
    meeting_id: "2027",
    resolution_id,
    number,
    parent_id: if number == 1 { none } else { resolution_id },
    branch_id: "0",
    words: saying("Buy {id} cars"),
  })

  id
}

fn carry(edit db: State, wording_id: Str, branch_id: Str = "0") {
  (hands, recorded) = (hands_on("2027-02-10"), Signature { user_id: "mo", at: now })
  db.entries.insert(db.next_entry_number(), Entry { branch_id, wording_id, hands, recorded })
}

fn rescind_last(edit db: State) {
  number = db.next_entry_number()
  adoption = db.entries.get(number - 1) else panic("a wording has just been carried")
  db.entries.insert(number, Entry { ..adoption, purpose: :rescind })
}

const a_second = tasks.Limits { cpu: :total(1s) }

test "one branch's 3,000 variations don't hold up everyone's first screen" {
  set_time_limit(2m)
  var db = large_cooperative()
  for _ in 0..3_000 { carry(edit db, add_wording(edit db, "0")) }
  mo = backend.fake_user("mo")
  expect tasks.isolated(limits: a_second, () => overview.of_meeting(mo, db, now, none)) is not none
}

type Flood = variations | votes | rescissions | resolutions

test "whatever one branch enters in bulk, every screen is still quick, and has the right count" {
  set_time_limit(2m)
  var db = large_cooperative()
  for number in 1..300 { carry(edit db, "0", branch_id: "{number}") }
  match each(Flood.variations, :votes, :rescissions, :resolutions) {
    :variations => for _ in 0..3_000 { carry(edit db, add_wording(edit db, "0")) }
    :votes => for _ in 0..20_000 { carry(edit db, "0") }
    :rescissions => for _ in 0..10_000 {
      carry(edit db, "0")
      rescind_last(edit db)
    }
    :resolutions => for id in 1..=3_000 { carry(edit db, add_wording(edit db, "{id}")) }
  }

  mo = backend.fake_user("mo")
  listed = tasks.isolated(limits: a_second, () => overview.of_meeting(mo, db, now, none))
  shown = tasks.isolated(limits: a_second, () => resolutions.one(mo, db, now, "0"))
  business = tasks.isolated(limits: a_second, () => agenda.of_meeting(mo, db, now, none))
  paper = tasks.isolated(limits: a_second, () => papers.latest(mo, db, now))
  expect tasks.isolated(limits: a_second, () => branches.directory(mo, db)).size == 300

  support = shown.wordings[0].support
  expect support.branch_ids.count(id => id != "0") == 299
  expect listed is some(all) and all.resolutions[0].standings[0].support == support
  expect business is some(found) and found.waiting[0].support == support
  expect paper is some(printed) and printed.resolutions[0].wordings[0].support == support
}

test "a flood doesn't keep its branch from being closed, and nor do many closings slow the count" {
  set_time_limit(2m)
  var db = large_cooperative()
  db.meetings.put("2027", Meeting { schedule: march_schedule(1) })
  for id in 1..=3_000 { carry(edit db, add_wording(edit db, "{id}")) }
  signed = Signature { user_id: "mo", at: now }
  for number in 0..300 {
    carry(edit db, "0", branch_id: "{number}")
    for turn in 0..10 {
      line = StatusChange {
        branch_id: "{number}",
        is_closing: turn % 2 == 0,
        reason: "Why",
        signed,
      }

      db.status_changes.insert(db.next_status_number(), line)
    }
  }

  mo = backend.fake_user("mo")
  listed = tasks.isolated(limits: a_second, () => overview.of_meeting(mo, db, now, none))
  named = tasks.isolated(limits: a_second, () => closures.resting_on(db, "0", now))
  expect listed is some(all) and all.resolutions[0].standings[0].support.branch_ids.size == 300
  expect named.size == 3_000
}

// Nobody else can save while minutes are being judged.
test "the longest minutes are quick, even on a resolution that another branch has flooded" {
  set_time_limit(2m)
  var db = large_cooperative()
  for _ in 0..20_000 { carry(edit db, "0", branch_id: "1") }
  fingerprint = saying("Buy 0 cars").fingerprint()
  lines = List.filled_by(200, id => Line {
    id,
    wording_id: "0",
    fingerprint,
    purpose: if id % 2 == 0 { :adopt } else { :rescind },
    in_favour: 9,
    against: 2,
  })

  minutes = BranchMinutes { held_on: day("2027-02-20"), lines }
  size = tasks.isolated(limits: a_second, () => {
    var after = copy db, tx = saved_state.fake_tx("mo", now, 0)
    own = Seen.of(some(Text("0")))
    branch_minutes.record(backend.fake_user("mo"), edit after, edit tx, "2027", own, minutes)
    saved_state.run_rules(db, after, edit tx)
    if tx.broken_rule is none { after.entries.size() } else { 0 }
  })

  expect size == 20_200
}
