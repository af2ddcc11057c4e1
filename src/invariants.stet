// How rows have to agree with each other. These are checked after every change, and on all the rows
// when a new release starts.
part of state

fn branches_exist(before: State, after: State) -> Bool {
  State { branches, secretaries, wordings, .. } = after
  secretaries.all_new_values(before.secretaries, id => id, id => branches.has(id))
    and wordings.all_new_values(before.wordings, it => it.branch_id, id => branches.has(id))
    and branches.all_changes(before.branches, (id, _, _) => {
      branches.has(id) or not (after.has_secretary(id) or after.has_record(id))
    })
}

// A parent is older than its variations, so there can't be a loop.
fn wordings_make_trees(before: State, after: State) -> Bool {
  State { resolutions, wordings, .. } = after
  have_parents = wordings.all_changes(before.wordings, (id, _, new_wording) => {
    wording = new_wording else return not after.has_variation(id)
    if resolutions.get(wording.resolution_id)?.meeting_id != wording.meeting_id { return false }
    parent_id = wording.parent_id else return wording.number == 1
    parent = wordings.get(parent_id) else return false
    parent.resolution_id == wording.resolution_id and parent.number < wording.number
  })

  have_parents and resolutions.all_changes(before.resolutions, (id, _, _) => {
    resolutions.has(id) == (wordings.count_by(it => it.resolution, id) > 0)
  })
}
