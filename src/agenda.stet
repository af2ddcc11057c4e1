// An annual meeting's agenda, which the general secretary makes from the qualified wordings.
import calls { Edit }
import server/backend { Now, Staff, Tx, User }
import ../share/ordering { moved }
import ../share/tally { Support }
import ../share/words { letter, shows_nothing }
import ./access
import ./meetings { AnnualMeeting }
import ./state { Placement, State }

pub type Heading = state.Heading

// `title` is the resolution's, which is shown if `heading` is "". `carried_by` names the branches
// that count toward this wording.
pub data Item {
  key wording_id: Text,
  resolution_id: Text,
  title: Text,
  heading: Heading,
  letter: Text,
  text: Text,
  carried_by: List<Text>,
  support: Support,
}

// Only `items` go before the meeting. Those that are `held_back` were placed and have since fallen
// short, and those that are `waiting` are qualified but haven't been placed.
pub data Agenda {
  meeting: AnnualMeeting,
  items: List<Item>,
  held_back: List<Item>,
  waiting: List<Item>,
  may_arrange: Bool,
}

// With no id, this is about the latest meeting, and is none until one has been called.
export query of_meeting(user: User, db: State, now: Now, meeting_id: Text?) -> Agenda? {
  claim if meeting_id is some(asked) and db.meetings.row(asked) is not none {
    succeeds and result?.meeting.id == asked
  }

  claim if db.is_valid() and succeeds and result is some(shown) {
    shown.items.map(it => it.wording_id)
        == db.placed_ids(shown.meeting.id).filter(it => db.has_enough_branches(it))
      and shown.held_back.map(it => it.wording_id)
        == db.placed_ids(shown.meeting.id).filter(it => not db.has_enough_branches(it))
  }

  // The meeting is never asked to debate words that too few branches stand behind.
  claim if succeeds and result is some(shown) {
    every item in shown.items {
      is_faithful(db, item) and db.has_enough_branches(item.wording_id)
    }
  }

  // Nor is a wording that has earned its place kept from the general secretary.
  claim if db.is_valid() and succeeds and result is some(shown) {
    every wording_id: Text {
      (any item in shown.waiting { item.wording_id == wording_id })
        == (db.wordings.row(wording_id)?.meeting_id == shown.meeting.id
          and db.has_enough_branches(wording_id)
          and db.agenda.row(wording_id) is none)
    }
  }

  claim if succeeds and result is some(shown) {
    shown.held_back.all(it => is_faithful(db, it)) and shown.waiting.all(it => is_faithful(db, it))
  }

  id = try access.chosen_meeting_id(db, user, meeting_id)
  meeting = access.meeting(db, user, id)
  wordings = all_items(db, user, id)
  placed_ids = db.placed_ids(id)
  prove if db.is_valid() {
    every it in placed_ids { verdict(wordings, it) == db.has_enough_branches(it) }
  }

  (items, held_back) = sort_placed(wordings, placed_ids)
  Agenda {
    meeting: meetings.describe(id, meeting.schedule, now),
    items,
    held_back,
    waiting: wordings.filter(it => it.support.is_qualified() and not placed_ids.has(it.wording_id)),
    may_arrange: access.may_arrange(user, meeting, now),
  }
}

// Returns the placed wordings that go before the meeting, and those that are held back.
fn sort_placed(wordings: [Item], placed_ids: [Text]) -> (List<Item>, List<Item>) {
  claim every item in result.0 {
    wordings.has(item) and item.support.branch_ids.size >= item.support.needed
  }

  claim every item in result.1 {
    wordings.has(item) and item.support.branch_ids.size < item.support.needed
  }

  claim result.0.map(it => it.wording_id) == placed_ids.filter(id => verdict(wordings, id) == true)
  claim result.1.map(it => it.wording_id) == placed_ids.filter(id => verdict(wordings, id) == false)

  var items = List<Item>(), held_back = List<Item>()
  for id in placed_ids {
    item = wordings.first_where(it => it.wording_id == id) else continue
    if item.support.is_qualified() { items.push(item) } else { held_back.push(item) }
  }

  (items, held_back)
}

// Whether this wording has enough branches, or none if it isn't listed.
spec fn verdict(wordings: [Item], id: Str) -> Bool? {
  item = try wordings.first_where(it => it.wording_id == id)
  item.support.branch_ids.size >= item.support.needed
}

// Whether the item has its wording's saved words, letter and heading, and its true count, and names
// just the branches that are in that.
spec fn is_faithful(db: State, item: Item) -> Bool {
  db.wordings.row(item.wording_id) is some(saved)
    and saved.words.text == item.text
    and saved.resolution_id == item.resolution_id
    and letter(saved.number) == item.letter
    and item.heading == (db.agenda.row(item.wording_id)?.heading else "")
    and db.has_support(item.wording_id, item.support)
    and are_names_of(db, item.carried_by, item.support.branch_ids)
}

spec fn are_names_of(db: State, names: [Text], branch_ids: [Text]) -> Bool {
  names.size == branch_ids.size
    and (every name in names {
      any id in branch_ids { db.branches.row(id)?.name == name }
    })
    and every id in branch_ids {
      any name in names { db.branches.row(id)?.name == name }
    }
}

fn all_items(db: State, user: User, meeting_id: Str) -> List<Item> {
  claim every item in result {
    is_faithful(db, item) and db.resolutions.row(item.resolution_id)?.meeting_id == meeting_id
  }

  claim every id: Text {
    if db.wordings.row(id) is some(saved)
        and db.resolutions.row(saved.resolution_id)?.meeting_id == meeting_id {
      any item in result { item.wording_id == id }
    }
  }

  access.resolution_ids(db, user, meeting_id).flat_map(it => items_of(db, it))
}

fn items_of(db: State, resolution_id: Str) -> List<Item> {
  claim every item in result {
    is_faithful(db, item) and item.resolution_id == resolution_id
  }

  claim every id: Text {
    if db.wordings.row(id)?.resolution_id == resolution_id {
      any item in result { item.wording_id == id }
    }
  }

  title = db.title_of(resolution_id)
  db.count(resolution_id).map(counted => Item {
    wording_id: counted.id,
    resolution_id,
    title,
    heading: db.agenda.get(counted.id)?.heading else "",
    letter: letter(counted.wording.number),
    text: counted.wording.words.text,
    carried_by: names_of(db, counted.support.branch_ids),
    support: counted.support,
  })
}

fn names_of(db: State, branch_ids: [Text]) -> List<Text> {
  claim are_names_of(db, result, branch_ids)

  branch_ids.map(id => db.branch_name(id)).sorted()
}

// A qualified wording has votes, so its words can't have changed since the screen showed them. Its
// support can, and is counted again here.
export mutation place(staff: Staff, edit db: State, edit tx: Tx, wording_id: Text) {
  spec was = old db
  claim if was.has_enough_branches(wording_id)
      and was.wordings.row(wording_id) is some(wording)
      and was.is_coming(wording.meeting_id, tx.now) {
    succeeds
  }

  claim db.agenda.differs_only_at(was.agenda, wording_id)
  claim if was.agenda.row(wording_id) is some(placed) {
    db.agenda.row(wording_id) == placed
  } else {
    fails or (is_last(db, wording_id) and db.agenda.row(wording_id)?.heading == "")
  }

  meeting_id = access.wording_to_arrange(db, staff, wording_id, tx.now).meeting_id
  if db.agenda.has(wording_id) { return }
  if not db.is_qualified(wording_id) {
    fail calls.invalid("That wording doesn't have enough branches now, so it wasn't placed.")
  }

  positions = db.agenda.all_with_key(it => it.meeting, meeting_id).values().map(it => it.position)
  db.agenda.insert(wording_id, Placement { meeting_id, position: (positions.max() else 0) + 1 })
}

export mutation take_off(staff: Staff, edit db: State, edit tx: Tx, wording_id: Text) {
  claim db.agenda.differs_only_at(old db.agenda, wording_id)
  claim if succeeds { db.agenda.row(wording_id) is none }

  placement = db.agenda.get(wording_id) else return
  _ = access.meeting_to_manage(db, staff, placement.meeting_id, tx.now)
  db.agenda.remove(wording_id)
}

export mutation set_heading(
  staff: Staff,
  edit db: State,
  edit tx: Tx,
  wording_id: Text,
  change: Edit<Heading>,
) -> Heading {
  spec was = old db
  claim identical(db, State { ..was, agenda: db.agenda })
  claim db.agenda.differs_only_at(was.agenda, wording_id)
  claim if succeeds {
    was.agenda.row(wording_id) is some(placed)
      and db.agenda.row(wording_id) == Placement { ..placed, heading: result }
  }

  var placement = db.agenda.get(wording_id)
    else fail calls.invalid("That wording isn't on the agenda, so it can't be given a heading.")
  _ = access.meeting_to_manage(db, staff, placement.meeting_id, tx.now)
  typed = change.over(placement.heading)
  placement.heading = if shows_nothing(typed) { "" } else { typed }
  db.agenda.put(wording_id, placement)
  placement.heading
}

// Puts a wording just before another, or else last.
export mutation move(staff: Staff, edit db: State, edit tx: Tx, wording_id: Text, before: Text?) {
  spec was = old db
  claim every id: Text {
    db.agenda.row(id)?.meeting_id == was.agenda.row(id)?.meeting_id
      and db.agenda.row(id)?.heading == was.agenda.row(id)?.heading
  }

  claim every one: Text {
    every other: Text {
      if one != wording_id and other != wording_id and was.is_placed_before(one, other) {
        db.is_placed_before(one, other)
      }
    }
  }

  claim if succeeds {
    if before is some(next) {
      is_just_before(db, wording_id, next)
    } else {
      is_last(db, wording_id)
    }
  }

  meeting_id = access.wording_to_arrange(db, staff, wording_id, tx.now).meeting_id
  order = moved(db.placed_ids(meeting_id), wording_id, before)
    else fail calls.invalid("The agenda has changed since you saw it, so nothing was moved.")
  prove every one: Text {
    every other: Text {
      if one != wording_id
          and other != wording_id
          and was.is_placed_before(one, other)
          and was.agenda.row(one)?.meeting_id == meeting_id {
        ordering.comes_before(order, one, other)
      }
    }
  }

  for position, id in order {
    invariant every i in 0..position { db.agenda.row(order[i])?.position == i }
    invariant every other: Text {
      was.agenda.row(other)?.meeting_id == meeting_id
        or db.agenda.row(other) == was.agenda.row(other)
    }

    placement = db.agenda.get(id) else panic("it was found on the agenda")
    if placement.meeting_id != meeting_id { panic("it was found under this meeting") }
    db.agenda.put(id, Placement { ..placement, position })
  }
}

spec fn is_just_before(db: State, one: Str, next: Str) -> Bool {
  db.is_placed_before(one, next) and every other: Text {
    not (db.is_placed_before(one, other) and db.is_placed_before(other, next))
  }
}

spec fn is_last(db: State, id: Str) -> Bool {
  db.agenda.row(id) is some(placed) and every other: Text {
    if other != id and db.agenda.row(other)?.meeting_id == placed.meeting_id {
      db.is_placed_before(other, id)
    }
  }
}
