// The annual meetings, and the general secretary's form for calling or changing one.
import editing { Draft }
import locale
import widgets/toasts
import ../../share/schedules { Schedule }
import ../../src/account
import ../../src/meetings { AnnualMeeting, TermsChange }
import ./layout { Field, Shell }
import ./marks { Signed }
import ./phrases

view MeetingsScreen() at "/meetings" in Shell {
  live me = await Server.account.me()
  live all = await Server.meetings.list()
  live changes = await Server.meetings.terms_changes()
  live coming = @all.first_where(meeting => meeting.phase is not :held)

  <title>"Annual meetings"</title>
  <h1>"Annual meetings"</h1>
  <div class="with-aside">
    <section>
      if @all.is_empty() {
        <p class="empty">"No annual meeting has been called yet."</p>
      }
      <ul class="list meetings">
        for meeting in @all {
          <MeetingRow
            meeting={meeting}
            changes={@changes.filter(it => it.meeting_id == meeting.id)}
          />
        }
      </ul>
    </section>
    if @me.is_general_secretary {
      <div class="card stack">
        if @coming is some(meeting) { <ChangeForm meeting={meeting}/> } else { <CallForm/> }
      </div>
    }
  </div>
}

view MeetingRow(meeting: AnnualMeeting, changes: List<TermsChange>) {
  live schedule = meeting.schedule

  <li class="meeting">
    <div>
      <h2>{phrases.meeting_name(@schedule)}</h2>
      <p>"{locale.date(@schedule.held_on, :long)}, at {@schedule.place}"</p>
      <small>"{phrases.deadline(meeting)} {phrases.threshold(@schedule)}"</small>
    </div>
    <a
      class="button small"
      href="/?meeting={meeting.id}"
      aria-label="Resolutions for {@schedule.held_on.year}"
    >
      "Resolutions"
    </a>
    <a
      class="button small"
      href="/agenda?meeting={meeting.id}"
      aria-label="Agenda for {@schedule.held_on.year}"
    >
      "Agenda"
    </a>
    if not changes.is_empty() { <TermsChanges changes={changes}/> }
  </li>
}

view TermsChanges(changes: List<TermsChange>) {
  <div class="terms-changes">
    <h3>"Changes to its terms"</h3>
    <ol>
      for change in changes {
        for sentence in sentences(change) {
          <li>
            <span>{sentence}</span> <small class="hint">
              "By " <Signed signature={change.signed}/>
            </small>
          </li>
        }
      }
    </ol>
  </div>
}

fn sentences(change: TermsChange) -> List<Text> {
  TermsChange { was, now, .. } = change
  var said = List<Text>()
  if now.closes_on != was.closes_on {
    (old_day, new_day) = (locale.date(was.closes_on, :long), locale.date(now.closes_on, :long))
    said.push("Closing day changed from {old_day} to {new_day}.")
  }

  if now.branches_needed != was.branches_needed {
    said.push("Branches needed changed from {was.branches_needed} to {now.branches_needed}.")
  }

  said
}

view CallForm() {
  var draft = Draft<Schedule>.blank()

  <h2>"Call the next meeting"</h2>
  <form edits={edit @draft} key="new" on.submit={_ = await Server.meetings.call(form)}>
    <ScheduleFields schedule={edit @draft}/>
    <button class="primary">"Call the meeting"</button>
  </form>
}

view ChangeForm(meeting: AnnualMeeting) {
  var draft = Draft.of(meeting.schedule)

  <h2>"Change the coming meeting"</h2>
  <p class="muted">"Every member sees who changes the closing day or the branches needed."</p>
  <form
    edits={edit @draft}
    key={meeting.id}
    on.submit={
      await Server.meetings.change(meeting.id, form)
      toasts.show("The meeting has been changed.", kind: :success)
    }
  >
    <ScheduleFields schedule={edit @draft}/>
    <button class="primary">"Save"</button>
  </form>
}

view ScheduleFields(edit schedule: Draft<Schedule>) {
  <Field label="Day of the meeting" type="date" value={edit @schedule.held_on} required/>
  <Field label="Place" value={edit @schedule.place} required/>
  <Field
    label="Last day to record votes"
    hint="Voting closes at midnight, Saskatchewan time."
    type="date"
    value={edit @schedule.closes_on}
    required
  />
  <Field
    label="Branches needed"
    hint="How many have to carry the same words. A change applies to every wording at once."
    type="number"
    value={edit @schedule.branches_needed}
    required
  />
}
