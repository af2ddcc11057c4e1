// A winter's business in eight branches, for page tests to read back and for screenshots. A wording
// needs three branches. The rail resolution ends up like this:
//
//     A  Biggar, Kindersley ─┬─ B  Melfort, Tisdale, Unity ── D  Wadena
//                            └─ C  (nobody)
//
// Unity carried A before B. Rosetown defeated A, and Weyburn's vote for C was struck out.
import ../share/words { Words }
import ./agenda
import ./coop { Office, Proposal, Secretary, open_office, saying }
import ./votes

pub data Season {
  office: Office,
  secretaries: Map<Text, Secretary>,
  rail: List<Proposal>,
  drying: Proposal,
  grading: Proposal,
}

pub fn Season.branch(self, name: Str) -> Secretary {
  @secretaries.get(name) else panic("no such branch")
}

const rail_text = """
  WHEREAS late rail cars have left members with plugged elevators and missed delivery contracts in each of the last three winters;
  BE IT RESOLVED that the cooperative ask Transport Canada to require a penalty of $100 a day for each car that a railway supplies late.
  """

pub fn winter() -> Season {
  office = open_office(branches_needed: 3)
  [weyburn, biggar, kindersley, melfort, rosetown, tisdale, unity, wadena] = [
    "Weyburn", "Biggar", "Kindersley", "Melfort", "Rosetown", "Tisdale", "Unity", "Wadena",
  ].map(name => office.add_branch(name)) else panic("there are eight")

  raised = rail_text.replace("$100", "$250")
  a = biggar.propose(Words { title: "Penalties for late rail cars", text: rail_text })
  b = melfort.vary(a, Words { title: "Raises the penalty to $250", text: raised })
  c = weyburn.vary(a, Words {
    title: "Exempts short lines",
    text: rail_text.replace("a railway", "a Class 1 railway"),
  })

  d = wadena.vary(b, Words {
    title: "Pays the penalty to the farmer",
    text: raised.replace("late.", "late, payable to the producer."),
  })

  for branch in [biggar, kindersley, unity] { branch.carry(a, "2026-11-18") }
  rosetown.defeat(a, "2026-12-02")
  weyburn.carry(c, "2027-01-08")
  weyburn.client.send(Server.votes.strike_out(5, "We had no quorum"))
  for branch in [melfort, tisdale, unity] { branch.carry(b, "2027-01-20") }
  wadena.carry(d, "2027-02-09")

  drying = tisdale.propose(Words {
    title: "Grain dryers at northern elevators",
    text: "WHEREAS wet harvests are becoming common in the northeast;\nBE IT RESOLVED that the board install a grain dryer at each elevator north of Highway 16 by 2030.",
  })

  for branch in [melfort, tisdale, unity, wadena] { branch.carry(drying, "2027-01-20") }

  grading = rosetown.propose(Words {
    title: "A second opinion on grades",
    text: "BE IT RESOLVED that a member may have any load regraded by the Canadian Grain Commission at the cooperative's expense.",
  })

  rosetown.carry(grading, "2027-02-15")

  secretaries = Map.of(
    [weyburn, biggar, kindersley, melfort, rosetown, tisdale, unity, wadena],
    it => (it.branch_name, it),
  )
  Season { office, secretaries, rail: [a, b, c, d], drying, grading }
}

// A smaller season. A wording needs three branches, and Rosetown hasn't voted.
// - Biggar, Kindersley and Unity carried Rail A on November 18.
// - Melfort, Tisdale and Unity carried Rail B on January 20, and it's placed. Unity's is entry 6.
// - Melfort and Tisdale carried Dryers A on January 20.
pub data Prairie {
  office: Office,
  biggar: Secretary,
  rosetown: Secretary,
  unity: Secretary,
  rail_a: Proposal,
  rail_b: Proposal,
  dryers: Proposal,
}

pub fn prairie() -> Prairie {
  office = open_office(branches_needed: 3)
  [biggar, kindersley, melfort, rosetown, tisdale, unity] = [
    "Biggar", "Kindersley", "Melfort", "Rosetown", "Tisdale", "Unity",
  ].map(name => office.add_branch(name)) else panic("there are six")

  rail_a = biggar.propose(Words { title: "Rail", text: rail_text })
  raised = Words { title: "Raises the penalty", text: rail_text.replace("$100", "$250") }
  rail_b = melfort.vary(rail_a, raised)
  dryers = tisdale.propose(saying("Dryers"))
  for branch in [biggar, kindersley, unity] { branch.carry(rail_a, "2026-11-18") }
  for branch in [melfort, tisdale, unity] { branch.carry(rail_b, "2027-01-20") }
  for branch in [melfort, tisdale] { branch.carry(dryers, "2027-01-20") }
  office.client.send(Server.agenda.place(rail_b.id))
  Prairie { office, biggar, rosetown, unity, rail_a, rail_b, dryers }
}

// Those of Rail's wordings, and then that of Dryers.
pub fn Prairie.counts(self) -> List<Int> { @office.counts(@rail_a) + @office.counts(@dryers) }

// What the form for minutes calls its wordings.
pub const rail_a_choice = "Rail, A"
pub const rail_b_choice = "Rail, B: Raises the penalty"
pub const dryers_choice = "Dryers, A"
