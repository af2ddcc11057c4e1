// The rules about saved data. They run after every change, whichever mutation made it, and one that
// breaks a rule saves nothing. Each `proved require` has `stet prove` show that no mutation can.
part of state

pub State is saved_state.Stored {
  keeps_members = true
  keeps_jobs = true
  staff_role = Role.general_secretary.rank

  fn rules(before: State, after: State, edit tx: saved_state.Tx) {
    // A new table won't compile until it's listed here.
    State { names, branches, secretaries, meetings } = after
    is_general_secretary = tx.role >= Role.general_secretary.rank

    tx.guard_rule(
      "only a general secretary sets someone else's name",
      is_general_secretary or names.all_changes(before.names, (id, _, _) => id == tx.user_id),
    )

    kept_branches = tx.keeps_rule(
      "only a general secretary keeps the list of branches",
      is_general_secretary or branches.all_changes(before.branches, (_, _, _) => false),
    )
    proved require kept_branches

    kept_appointments = tx.keeps_rule(
      "only a general secretary appoints secretaries",
      is_general_secretary or secretaries.all_changes(before.secretaries, (_, _, _) => false),
    )
    proved require kept_appointments

    kept_meetings = tx.keeps_rule(
      "only a general secretary changes a meeting, and not once it has been held",
      meetings.all_changes(before.meetings, (_, old_meeting, _) => {
        is_general_secretary and old_meeting?.phase(tx.now) != :held
      }),
    )
    proved require kept_meetings
  }

  fn invariants(before: State, after: State, edit checks: saved_state.Checks) {
    checks.guard_rule("a branch that's in use exists", branches_exist(before, after))
  }
}

fn branches_exist(before: State, after: State) -> Bool {
  State { branches, secretaries, .. } = after
  secretaries.all_new_values(before.secretaries, id => id, id => branches.has(id))
    and branches.all_changes(before.branches, (id, _, _) => {
      branches.has(id) or secretaries.count_by(it => it.branch, id) == 0
    })
}
