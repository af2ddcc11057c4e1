import calls { Edit, Seen }
import server/access_test { Customer }
import server/scenarios { Reply, TestClient, anonymous, checkpoint }
import server/two_worlds
import ./account
import ./agenda
import ./branches
import ./closures
import ./coop {
  Office, Proposal, Secretary, adopt, hands_on, invited, joined, mailed_code, march_schedule,
  open_office, rescind, return_to_office, saying, signed_in,
}
import ./main { play }
import ./meetings
import ./people { Duties }
import ./reset
import ./resolutions
import ./votes
import ./wordings { Submission }

// Each list says what someone may use, so an export that's added later has to refuse them.
const for_visitors =
  "/_calls/account/join /_calls/account/sign_in /_calls/reset/* /_calls/session /_calls/sign_out"

const for_members = """
  {for_visitors} /_calls/account/* /_calls/branches/list /_calls/branches/directory
  /_calls/branches/one /_calls/closures/history /_calls/meetings/list /_calls/meetings/terms_changes
  /_calls/agenda/of_meeting /_calls/overview/* /_calls/papers/* /_calls/resolutions/*
  """

const for_secretaries = "{for_members} /_calls/branch_minutes/* /_calls/votes/* /_calls/wordings/*"

// Every member reads the same record, so this is about roles. That one branch can't act for another
// is a rule in rules.stet.
test "each export refuses those who it isn't for" with scenarios {
  set_time_limit(5m)
  access_test.run(play_with_meeting, set_up_branch, [:shared("/*")])
}

fn play_with_meeting(scene: fn()) {
  play(() => {
    _ = open_office(branches_needed: 1)
    scene()
  })
}

// This is called for each of two branches, on one server.
fn set_up_branch(name: Str) -> Customer {
  office = return_to_office()
  secretary = office.add_branch(name)
  do_some_business(office, secretary, name)

  (member, signed_out, (leaver, leaver_id)) =
    (joined("member-{name}"), joined("old-{name}"), invited("left-{name}", :general_secretary))
  expect signed_out.post("/_calls/sign_out", "").status() == 204
  office.client.send(Server.people.set_disabled(leaver_id, true))
  Customer {
    people: [office.client, secretary.client, member],
    refused: [
      (signed_out, "/_calls/* except {for_visitors}"),
      (leaver, "/_calls/* except {for_visitors}"),
      (member, "/_calls/* except {for_members}"),
      (secretary.client, "/_calls/* except {for_secretaries}"),
    ],
  }
}

// The test can't make up these calls by itself, but copies them once they've worked.
fn do_some_business(office: Office, secretary: Secretary, name: Str) {
  original = secretary.propose(saying("Buy {name} cars"))
  variation = Submission { words: saying("Lease {name} cars"), minutes: hands_on("2027-02-10") }
  varied =
    secretary.client.send(Server.wordings.vary(original.seen(), secretary.branch(), variation))
  office.client.send(Server.agenda.place(varied.wording_id))
  for held_on in ["2027-02-11", "2027-02-12"] { secretary.carry(original, held_on) }
  office.client.send(Server.agenda.place(original.id))
  office.client.send(Server.agenda.move(original.id, varied.wording_id))
  _ = office.client.send(Server.agenda.set_heading(original.id, Edit.of("", "Cars for {name}")))

  secretary.rescind(original, "2027-02-13")
  secretary.minute([adopt(original, 9, 1), rescind(original, 8, 2)])
  latest = secretary.client.send(Server.resolutions.one(original.resolution_id)).entries[0].vote
  secretary.client.send(Server.votes.strike_out(latest.entry, "Wrong day, says {name}"))
  secretary.client.send(
    Server.wordings.withdraw(secretary.propose(saying("Sell {name} cars")).seen())
  )
  _ = secretary.propose(saying("Paint {name} cars"))

  siding = office.client.send(Server.branches.add("{name} Siding"))
  office.close_branch(siding)
  office.reopen_branch(siding)
}

// This plays a scene twice, changing only a secret, and fails if any export then sends an outsider
// something different.
test "only a general secretary can tell what a member's email address is" with scenarios {
  set_time_limit(5m)
  two_worlds.run(play, worlds => {
    (office, (bo, _)) = (signed_in("office"), invited("bo"))
    member = Duties { role: :member, branch_id: none }
    _ = worlds.secretly_either(
      owner: office,
      outsiders: [bo, anonymous()],
      () => office.post_call(Server.people.invite("Ann", "ann@example.com", member)),
      () => office.post_call(Server.people.invite("Ann", "amy@example.com", member)),
    )

    // The test can't make up these calls by itself.
    changing = Server.meetings.change("any", Edit.of(march_schedule(), march_schedule(1)))
    heading = Server.agenda.set_heading("any", Edit.of("", "Cars"))
    for outsider in [bo, anonymous()] {
      _ = outsider.post_call(changing)
      _ = outsider.post_call(heading)
      try_closures(outsider)
    }
  })
}

// An invitation leaves little behind. This secretary's name is on a branch, a vote and a strike.
// The test would hand outsiders the right password, so they only try to sign in with a wrong one.
test "nor can a member tell the address of a secretary whose work they read" with scenarios {
  set_time_limit(5m)
  two_worlds.run(
    play,
    worlds => {
      office = open_office(branches_needed: 1)
      unity = office.add_branch("Unity")
      a = unity.propose(saying("Buy cars"))
      _ = worlds.secretly_either(
        owner: office.client,
        outsiders: [unity.client, anonymous()],
        () => serve_as_deputy(office, unity, a, "ann"),
        () => serve_as_deputy(office, unity, a, "amy"),
      )

      office.client.send(Server.agenda.place(a.id))

      // The test can't make up these calls by itself.
      var draft = unity.propose(saying("Dry grian"))
      draft.words = unity.client.send(
        Server.wordings.correct(draft.id, Edit.of(draft.words, saying("Dry grain")))
      )
      unity.client.send(Server.wordings.withdraw(draft.seen()))
      changing = Server.meetings.change("any", Edit.of(march_schedule(), march_schedule(1)))
      guessing = Server.account.sign_in("ann@example.com", "a wrong guess")
      for outsider in [unity.client, anonymous()] {
        _ = outsider.post_call(changing)
        _ = outsider.post_call(guessing)
        try_closures(outsider)
      }
    },
    except: ["POST /_calls/account/sign_in"],
  )
}

fn try_closures(outsider: TestClient) {
  status = Seen.of(branches.Status { branch_id: "any", is_closed: true, revision: 1 })
  _ = outsider.post_call(Server.closures.close(status, Seen.of(List<Text>()), "Why not"))
  _ = outsider.post_call(Server.closures.reopen(status, "Why not"))
}

fn serve_as_deputy(
  office: Office,
  secretary: Secretary,
  proposal: Proposal,
  mailbox: Str,
) -> Reply {
  (duties, since) = (Duties { role: :member, branch_id: secretary.branch_id }, checkpoint())
  office.client.send(Server.people.invite("Deputy", "{mailbox}@example.com", duties))
  anonymous().send(Server.reset.set_password(mailed_code(mailbox, since), "a-password"))
  deputy = Secretary { ..secretary, client: signed_in(mailbox) }
  for held_on in ["2027-02-10", "2027-02-11"] { deputy.carry(proposal, held_on) }
  deputy.client.post_call(Server.votes.strike_out(1, "Wrong day"))
}
