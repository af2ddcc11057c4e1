// How rows have to agree with each other. These are checked after every change, and on all the rows
// when a new release starts.
part of state

// What other proofs may assume of the saved rows. `State.invariants` proves it.
pub spec fn State.is_valid(self) -> Bool {
  wordings_agree = every id: Text {
    if @wordings.row(id) is some(wording) {
      @resolutions.row(wording.resolution_id)?.meeting_id == wording.meeting_id
    }
  }

  wordings_agree and @staffs_only_open_branches() and every id: Text {
    if @agenda.row(id) is some(placed) { @wordings.row(id)?.meeting_id == placed.meeting_id }
  }
}

spec fn State.staffs_only_open_branches(self) -> Bool {
  every id: Text {
    if @secretaries.row(id) is some(branch_id) { not @ends_closed(branch_id, none) }
  }
}

pub proof fn new_state_is_valid() { claim State {}.is_valid() }

// This and the next two are inline, so that the proof of `is_valid` sees which rows changed.
inline fn meetings_agree(before: State, after: State) -> Bool {
  State { meetings, resolutions, wordings, .. } = after
  wordings_agree = wordings.all_new_values(
    before.wordings,
    it => (it.resolution_id, it.meeting_id),
    ((id, meeting_id)) => resolutions.get(id)?.meeting_id == meeting_id,
  )

  resolutions_agree = resolutions.all_changes(before.resolutions, (id, old_row, new_row) => {
    old_row is none or old_row?.meeting_id == new_row?.meeting_id or not after.has_wording(id)
  })

  wordings_agree
    and resolutions_agree
    and resolutions.all_new_values(before.resolutions, it => it.meeting_id, id => meetings.has(id))
    and meetings.all_changes(before.meetings, (id, _, _) => {
      meetings.has(id) or resolutions.count_by(it => it.meeting, id) == 0
    })
}

inline fn placements_agree(before: State, after: State) -> Bool {
  State { wordings, agenda, .. } = after
  agenda.all_changes(before.agenda, (id, _, placement) => {
    placement is not some(placed) or wordings.get(id)?.meeting_id == placed.meeting_id
  })
    and wordings.all_changes(before.wordings, (id, _, wording) => {
      agenda.get(id) is not some(placed) or wording?.meeting_id == placed.meeting_id
    })
}

inline fn secretaries_agree(before: State, after: State) -> Bool {
  State { status_changes, secretaries, .. } = after
  is_as_before = secretaries.all_changes(before.secretaries, (_, _, _) => false)
    and status_changes.all_changes(before.status_changes, (_, _, _) => false)
  is_as_before or all_staffed_are_open(after)
}

fn all_staffed_are_open(db: State) -> Bool {
  claim result == db.staffs_only_open_branches()

  db.secretaries.all().values().all(id => not db.is_closed(id))
}

fn branches_exist(before: State, after: State) -> Bool {
  State { branches, secretaries, wordings, entries, .. } = after
  secretaries.all_new_values(before.secretaries, id => id, id => branches.has(id))
    and wordings.all_new_values(before.wordings, it => it.branch_id, id => branches.has(id))
    and entries.all_new_values(before.entries, it => it.branch_id, id => branches.has(id))
    and branches.all_changes(before.branches, (id, _, _) => {
      branches.has(id) or not (after.has_secretary(id) or after.has_record(id))
    })
}

// A parent is older than its variations, so there can't be a loop.
fn wordings_make_trees(before: State, after: State) -> Bool {
  State { resolutions, wordings, .. } = after
  have_parents = wordings.all_changes(before.wordings, (id, _, new_wording) => {
    wording = new_wording else return not after.has_variation(id)
    parent_id = wording.parent_id else return wording.number == 1
    parent = wordings.get(parent_id) else return false
    parent.resolution_id == wording.resolution_id and parent.number < wording.number
  })

  have_parents and resolutions.all_changes(before.resolutions, (id, _, _) => {
    resolutions.has(id) == after.has_wording(id)
  })
}
