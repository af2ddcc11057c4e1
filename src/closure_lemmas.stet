// What closing or reopening a branch does to the count, for the claims in closures.stet. None of
// this runs.
part of state

// Whether this closing or reopening was added last, and nothing else changed but appointments.
pub spec fn State.has_gained_status_change(
  self,
  before: State,
  number: Int,
  line: StatusChange,
) -> Bool {
  identical(self, State { ..before, status_changes: @status_changes, secretaries: @secretaries })
    and @status_changes.differs_only_at(before.status_changes, number)
    and @status_changes.row(number) == line
    and every other: Int { before.status_changes.row(other) is none or other < number }
}

// A closing takes just its own branch from a wording, and gives it none. Neither that nor a
// reopening reaches back to a meeting that has been held.
pub proof fn backers_after_status_change(
  before: State,
  after: State,
  number: Int,
  line: StatusChange,
  id: Str,
) {
  require after.has_gained_status_change(before, number, line)
  claim if before.meeting_day(id) is some(day) and day < today(line.signed.at) {
    after.backers(id) == before.backers(id)
  } else if line.is_closing {
    after.backers(id) == before.backers(id).filter(it => it != line.branch_id)
  } else {
    after.backers(id).has(line.branch_id) == before.adopters(id).has(line.branch_id)
  }

  spec ids = before.branches.entries().map(row => row.0)
  prove every it in ids { after.stands_behind(it, id) == before.stands_behind(it, id) }
  if before.meeting_day(id) is some(day) and day < today(line.signed.at) {
    filter_same(ids, it => after.counts_toward(it, id), it => before.counts_toward(it, id))
  } else if line.is_closing {
    filter_twice(
      ids,
      it => before.counts_toward(it, id),
      it => it != line.branch_id,
      it => after.counts_toward(it, id),
    )
  }
}
