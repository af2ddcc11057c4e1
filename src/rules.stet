// The rules about saved data. They run after every change, whichever mutation made it, and one that
// breaks a rule saves nothing. Each `proved require` has `stet prove` show that no mutation can.
part of state

pub State is saved_state.Stored {
  keeps_members = true
  keeps_jobs = true
  staff_role = Role.general_secretary.rank

  fn rules(before: State, after: State, edit tx: saved_state.Tx) {
    // A new table won't compile until it's listed here, as a reminder to give it rules.
    State { names: _, branches: _, secretaries: _, meetings: _, resolutions: _, wordings: _ } =
      after
    office_rules(before, after, edit tx)
    wording_rules(before, after, edit tx)
  }

  fn invariants(before: State, after: State, edit checks: saved_state.Checks) {
    checks.guard_rule("a branch that's in use exists", branches_exist(before, after))
    checks.guard_rule("a resolution's wordings make one tree", wordings_make_trees(before, after))
  }
}

fn office_rules(before: State, after: State, edit tx: saved_state.Tx) {
  State { names, branches, secretaries, meetings, .. } = after
  is_general_secretary = tx.role >= Role.general_secretary.rank

  tx.guard_rule(
    "only a general secretary sets someone else's name",
    is_general_secretary or names.all_changes(before.names, (id, _, _) => id == tx.user_id),
  )

  kept_branches = tx.keeps_rule(
    "only a general secretary keeps the list of branches",
    is_general_secretary or branches.all_changes(before.branches, (_, _, _) => false),
  )
  proved require kept_branches

  kept_appointments = tx.keeps_rule(
    "only a general secretary appoints secretaries",
    is_general_secretary or secretaries.all_changes(before.secretaries, (_, _, _) => false),
  )
  proved require kept_appointments

  kept_meetings = tx.keeps_rule(
    "only a general secretary changes a meeting, and not once it has been held",
    meetings.all_changes(before.meetings, (_, old_meeting, _) => {
      is_general_secretary and old_meeting?.phase(tx.now) != :held
    }),
  )
  proved require kept_meetings
}

fn wording_rules(before: State, after: State, edit tx: saved_state.Tx) {
  State { wordings, .. } = after
  own_branch = before.secretaries.get(tx.user_id)

  kept_proposers = tx.keeps_rule(
    "a secretary adds, edits and withdraws only their own branch's wordings",
    wordings.all_old_rows(before.wordings, wording => wording.branch_id == own_branch)
      and wordings.all_new_values(
        before.wordings,
        wording => wording.branch_id,
        id => id == own_branch,
      ),
  )
  proved require kept_proposers

  kept_deadline = tx.keeps_rule(
    "no wording changes after the closing day",
    wordings.all_old_rows(before.wordings, wording => before.is_open(wording.meeting_id, tx.now))
      and wordings.all_new_values(
        before.wordings,
        wording => wording.meeting_id,
        id => before.is_open(id, tx.now),
      ),
  )
  proved require kept_deadline

  kept_places = tx.keeps_rule(
    "a wording keeps its place in the tree, and its words too once it has a variation",
    wordings.all_changes(before.wordings, (id, old_wording, new_wording) => {
      previous = old_wording else return true
      before.wordings.count_by(it => it.parent, id) == 0
        and (new_wording is not some(edited)
          or edited == Wording { ..previous, words: edited.words })
    }),
  )
  proved require kept_places
}
