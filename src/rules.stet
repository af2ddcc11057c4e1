// The rules about saved data. They run after every change, whichever mutation made it, and one that
// breaks a rule saves nothing. Each `proved require` has `stet prove` show that no mutation can.
part of state

pub State is saved_state.Stored {
  keeps_members = true
  keeps_jobs = true
  staff_role = Role.general_secretary.rank

  fn rules(before: State, after: State, edit tx: saved_state.Tx) {
    // A new table won't compile until it's listed here, as a reminder to give it rules.
    State {
      names,
      branches,
      status_changes,
      secretaries,
      meetings,
      terms_changes,
      resolutions,
      wordings,
      entries,
      agenda,
    } = after

    is_general_secretary = tx.role >= Role.general_secretary.rank
    own_branch = before.secretaries.get(tx.user_id)
    own_signature = before.names.get(tx.user_id).map(name => {
      signer = Signer { name, is_general_secretary: people.present_role(tx) is :general_secretary }
      Signature { user_id: tx.user_id, at: tx.now, signer }
    })

    // ## The general secretary's lists

    tx.guard_rule(
      "only a general secretary sets someone else's name",
      is_general_secretary or names.all_changes(before.names, (id, _, _) => id == tx.user_id),
    )

    kept_branches = tx.keeps_rule(
      "only a general secretary keeps the list of branches",
      is_general_secretary or branches.all_changes(before.branches, (_, _, _) => false),
    )
    proved require kept_branches

    kept_one_listing = tx.keeps_rule(
      "no change gives two branches names that read alike",
      branches.all_new_values(
        before.branches,
        it => it.plain_name(),
        name => branches.count_by(it => it.plain_name, name) <= 1,
      ),
    )
    proved require kept_one_listing

    kept_appointments = tx.keeps_rule(
      "only a general secretary appoints secretaries",
      is_general_secretary or secretaries.all_changes(before.secretaries, (_, _, _) => false),
    )
    proved require kept_appointments

    kept_meetings = tx.keeps_rule(
      "only a general secretary changes a meeting, and not once it has been held",
      meetings.all_changes(before.meetings, (id, old_meeting, _) => {
        is_general_secretary and (old_meeting is none or before.is_coming(id, tx.now))
      }),
    )
    proved require kept_meetings

    kept_one_meeting = tx.keeps_rule(
      "a meeting is called only once every other has been held",
      meetings.all_changes(before.meetings, (id, old_meeting, _) => {
        old_meeting is not none
          or meetings.all().keys().all(other => other == id or not after.is_coming(other, tx.now))
      }),
    )
    proved require kept_one_meeting

    // Which meeting is the earlier goes by their ids.
    kept_meeting_order = tx.keeps_rule(
      "a new meeting is listed after every other",
      meetings.all_changes(before.meetings, (id, old_meeting, _) => {
        old_meeting is not none or not after.has_later_meeting(id)
      }),
    )
    proved require kept_meeting_order

    // ## Changes to a meeting's terms

    kept_terms_in_view = tx.keeps_rule(
      "a closing day or a number needed never changes without a line in its meeting's list",
      meetings.all_changes(before.meetings, (id, old_meeting, new_meeting) => {
        (some(was), some(now)) = (old_meeting, new_meeting) else return true
        was.schedule.terms() == now.schedule.terms()
          or terms_changes.get(before.next_terms_number())?.meeting_id == id
      }),
    )
    proved require kept_terms_in_view

    kept_terms_history = tx.keeps_rule(
      "a line is added last, and is never edited or erased",
      terms_changes.all_changes(before.terms_changes, (number, old_line, _) => {
        old_line is none and number == before.next_terms_number()
      }),
    )
    proved require kept_terms_history

    kept_true_terms = tx.keeps_rule(
      "a line gives a real change's old and new terms, and is signed by whoever made it",
      terms_changes.all_changes(before.terms_changes, (_, _, new_line) => {
        line = new_line else return true
        line.was == before.meetings.get(line.meeting_id)?.schedule.terms()
          and line.now == meetings.get(line.meeting_id)?.schedule.terms()
          and line.was != line.now
          and line.signed == own_signature
      }),
    )
    proved require kept_true_terms

    // ## Closing a branch

    kept_status_history = tx.keeps_rule(
      "a closing or a reopening is added last, and is never edited or erased",
      status_changes.all_changes(before.status_changes, (number, old_line, _) => {
        old_line is none and number == before.next_status_number()
      }),
    )
    proved require kept_status_history

    kept_status_signed = tx.keeps_rule(
      "only a general secretary closes or reopens a branch, and they sign for it",
      status_changes.all_changes(before.status_changes, (_, _, new_line) => {
        is_general_secretary and new_line?.signed == own_signature
      }),
    )
    proved require kept_status_signed

    kept_real_status = tx.keeps_rule(
      "only an open branch is closed, and only a closed one is reopened",
      status_changes.all_changes(before.status_changes, (_, _, new_line) => {
        line = new_line else return true
        branches.has(line.branch_id) and line.is_closing != before.is_closed(line.branch_id)
      }),
    )
    proved require kept_real_status

    // The mutations only ask for a secretary, so the proof rests on the invariant that it has none.
    is_for_open_branch = all_changed_wordings(
      before,
      after,
      it => not before.is_closed(it.branch_id),
    )
      and entries.all_changes(before.entries, (_, _, entry) => {
        entry is not some(saved) or not before.is_closed(saved.branch_id)
      })

    tx.guard_rule(
      "nothing is entered or struck out for a branch while it's closed",
      is_for_open_branch,
    )
    if not tx.skips_proof {
      proved require if before.is_valid() { is_for_open_branch }
    }

    // ## Wordings

    kept_proposers = tx.keeps_rule(
      "a secretary adds, edits and withdraws only their own branch's wordings",
      all_changed_wordings(before, after, wording => wording.branch_id == own_branch),
    )
    proved require kept_proposers

    kept_wording_deadline = tx.keeps_rule(
      "no wording changes after the closing day",
      all_changed_wordings(before, after, wording => before.is_open(wording.meeting_id, tx.now)),
    )
    proved require kept_wording_deadline

    kept_words = tx.keeps_rule(
      "a wording can't be edited or withdrawn after any branch has voted on it",
      wordings.all_changes(before.wordings, (id, old_wording, _) => {
        old_wording is none or not before.is_voted_on(id)
      }),
    )
    proved require kept_words

    kept_tree = tx.keeps_rule(
      "a wording keeps its place in the tree, and its words too once it has a variation",
      wordings.all_changes(before.wordings, (id, old_wording, new_wording) => {
        previous = old_wording else return true
        is_in_place = new_wording is not some(edited)
          or edited == Wording { ..previous, words: edited.words }
        is_in_place and not before.has_variation(id)
      }),
    )
    proved require kept_tree

    kept_letters = tx.keeps_rule(
      "a new wording takes a letter that its resolution has never used",
      wordings.all_changes(before.wordings, (_, old_wording, new_wording) => {
        (none, some(added)) = (old_wording, new_wording) else return true
        added.number > (before.resolutions.get(added.resolution_id)?.last_number else 0)
          and added.number == resolutions.get(added.resolution_id)?.last_number
      }),
    )
    proved require kept_letters

    kept_apart = tx.keeps_rule(
      "no change puts the same words before a meeting twice",
      wordings.all_new_values(
        before.wordings,
        it => it.words_key(),
        key => wordings.count_by(it => it.words, key) <= 1,
      ),
    )
    proved require kept_apart

    // ## Resolutions
    // The mutations ask about a wording's meeting, and this asks about its resolution's. So the
    // proof rests on the invariant that they're the same.

    is_in_time = resolutions.all_changes(before.resolutions, (_, old_row, new_row) => {
      own_branch is not none
        and (old_row is not some(was) or before.is_open(was.meeting_id, tx.now))
        and (new_row is not some(now) or before.is_open(now.meeting_id, tx.now))
    })

    tx.guard_rule("only a secretary changes a resolution, until the closing day", is_in_time)
    if not tx.skips_proof {
      proved require if before.is_valid() { is_in_time }
    }

    kept_last_number = tx.keeps_rule(
      "a resolution changes only to give its next letter to a new wording",
      resolutions.all_changes(before.resolutions, (id, old_row, new_row) => {
        now = new_row else return true
        now.last_number == (old_row?.last_number else 0) + 1 and gains_wording(before, after, id)
      }),
    )
    proved require kept_last_number

    // ## Votes

    kept_record = tx.keeps_rule(
      "a vote is never changed or erased, except to strike it out",
      entries.all_changes(before.entries, (_, old_entry, entry) => {
        old_entry is none
          or (entry is some(struck) and old_entry == Entry { ..struck, strike: none })
      }),
    )
    proved require kept_record

    kept_own_votes = tx.keeps_rule(
      "a secretary records and strikes out only their own branch's votes",
      entries.all_changes(before.entries, (_, _, entry) => {
        entry is some(saved) and saved.branch_id == own_branch
      }),
    )
    proved require kept_own_votes

    kept_signatures = tx.keeps_rule(
      "a vote or a strike is signed by whoever enters it, as they are at that time",
      entries.all_changes(before.entries, (_, old_entry, entry) => {
        saved = entry else return true
        signature = own_signature else return false
        if old_entry is none {
          saved.recorded == signature and saved.strike is none
        } else {
          saved.strike?.signed == signature
        }
      }),
    )
    proved require kept_signatures

    kept_order = tx.keeps_rule(
      "a new vote is numbered after every other",
      entries.all_changes(before.entries, (number, old_entry, _) => {
        old_entry is not none or before.is_after_every_entry(number)
      }),
    )
    proved require kept_order

    kept_dates = tx.keeps_rule(
      "no vote is dated in the future",
      entries.all_new_values(before.entries, it => it.hands.held_on, day => day <= today(tx.now)),
    )
    proved require kept_dates

    kept_rescissions = tx.keeps_rule(
      "a motion to rescind names the wording that its branch then counted toward",
      entries.all_changes(before.entries, (number, old_entry, new_entry) => {
        (none, some(entry)) = (old_entry, new_entry) else return true
        entry.purpose is :adopt or after.could_rescind(entry.vote(number))
      }),
    )
    proved require kept_rescissions

    kept_vote_deadline = tx.keeps_rule(
      "no vote changes after the closing day",
      entries.all_changes(before.entries, (_, _, entry) => {
        entry is some(saved)
          and wordings.get(saved.wording_id) is some(wording)
          and before.is_open(wording.meeting_id, tx.now)
      }),
    )
    proved require kept_vote_deadline

    // Votes that an earlier release left after the closing day stay, until that day is moved.
    kept_votes_in_time = tx.keeps_rule(
      "no change leaves a standing vote after its meeting's closing day",
      all_new_votes(before, after, (meeting_id, day) => {
        meetings.get(meeting_id) is some(meeting) and day <= meeting.schedule.closes_on
      })
        and all_moved_closing_days(before, after, (id, closes_on) => {
          after.last_vote_day(id) is not some(day) or day <= closes_on
        }),
    )
    proved require kept_votes_in_time

    kept_years_apart = tx.keeps_rule(
      "a new vote was held after every earlier meeting's closing day",
      all_new_votes(before, after, (meeting_id, day) => {
        after.earlier_closing_day(meeting_id) is not some(closed_on) or day > closed_on
      }),
    )
    proved require kept_years_apart

    kept_earlier_closing_days = tx.keeps_rule(
      "a closing day isn't moved once a later meeting has been called",
      all_moved_closing_days(before, after, (id, _) => not after.has_later_meeting(id)),
    )
    proved require kept_earlier_closing_days

    // The harm that those three are there to stop, for a vote that's new or was in its season.
    if not tx.skips_proof {
      proved require every number: Int {
        if before.is_in_season(number) { after.is_in_season(number) }
      }
    }

    // ## The agenda

    kept_agenda = tx.keeps_rule(
      "only a general secretary changes an agenda",
      is_general_secretary or agenda.all_changes(before.agenda, (_, _, _) => false),
    )
    proved require kept_agenda

    kept_past_agendas = tx.keeps_rule(
      "an agenda doesn't change once its meeting has been held",
      agenda.all_old_rows(before.agenda, it => before.is_coming(it.meeting_id, tx.now))
        and agenda.all_new_values(
          before.agenda,
          it => it.meeting_id,
          id => before.is_coming(id, tx.now),
        ),
    )
    proved require kept_past_agendas

    kept_qualified = tx.keeps_rule(
      "only a qualified wording is placed on the agenda",
      agenda.all_changes(
        before.agenda,
        (id, old_place, _) => old_place is not none or before.is_qualified(id),
      ),
    )
    proved require kept_qualified

    kept_own_meeting = tx.keeps_rule(
      "a wording is placed only on its own meeting's agenda",
      agenda.all_changes(before.agenda, (id, old_place, new_place) => {
        place = new_place else return true
        place.meeting_id == (old_place?.meeting_id else wordings.get(id)?.meeting_id)
      }),
    )
    proved require kept_own_meeting
  }

  fn invariants(before: State, after: State, edit checks: saved_state.Checks) {
    checks.guard_rule("a branch that's in use exists", branches_exist(before, after))
    checks.guard_rule("a closed branch has no secretary", secretaries_agree(before, after))
    checks.guard_rule("a resolution's wordings make one tree", wordings_make_trees(before, after))
    checks.guard_rule(
      "a resolution and its wordings are before one meeting, which exists",
      meetings_agree(before, after),
    )
    checks.guard_rule(
      "an agenda lists only its meeting's wordings",
      placements_agree(before, after),
    )
    proved require if before.is_valid() and checks.have_passed() { after.is_valid() }
  }
}

// Tests each wording that was added, edited or removed, both as it was and as it is.
fn all_changed_wordings(before: State, after: State, passes: fn(Wording) -> Bool) -> Bool {
  after.wordings.all_changes(before.wordings, (_, old_wording, new_wording) => {
    (old_wording is not some(was) or passes(was)) and (new_wording is not some(now) or passes(now))
  })
}

// Tests each vote that was added, by its meeting's id and the day that it was held.
fn all_new_votes(before: State, after: State, passes: fn(Str, time.Date) -> Bool) -> Bool {
  after.entries.all_changes(before.entries, (_, old_entry, new_entry) => {
    (none, some(entry)) = (old_entry, new_entry) else return true
    after.wordings.get(entry.wording_id) is some(wording)
      and passes(wording.meeting_id, entry.hands.held_on)
  })
}

// Tests each meeting whose closing day was moved, by its id and the new day.
fn all_moved_closing_days(before: State, after: State, passes: fn(Str, time.Date) -> Bool) -> Bool {
  after.meetings.all_changes(before.meetings, (id, old_meeting, new_meeting) => {
    (some(was), some(now)) = (old_meeting, new_meeting) else return true
    now.schedule.closes_on == was.schedule.closes_on or passes(id, now.schedule.closes_on)
  })
}

fn gains_wording(before: State, after: State, resolution_id: Str) -> Bool {
  not after.wordings.all_changes(before.wordings, (_, old_wording, new_wording) => {
    old_wording is not none or new_wording?.resolution_id != resolution_id
  })
}
