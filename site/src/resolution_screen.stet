// One resolution: its family tree, and the wording that's selected in it.
import ../../src/account
import ../../src/resolutions { Wording }
import ./family_tree { FamilyTree }
import ./layout { Shell }
import ./phrases
import ./support_panel { SupportPanel }
import ./vote_record { VoteRecord }
import ./wording_panel { WordingPanel }

// `wording` is a letter. It's in the address, so that one branch can send another a link to it.
view ResolutionScreen(id: Text, edit wording: Text = "A") at "/resolutions/{id}" in Shell {
  live me = await Server.account.me()
  live resolution = await Server.resolutions.one(id)
  live family = @resolution.wordings
  live selected = @family.first_where(it => it.letter == @wording)
  live schedule = @resolution.meeting.schedule

  <title>{@resolution.title}</title>
  <hgroup>
    <h1>{@resolution.title}</h1>
    <p>
      "For the {phrases.meeting_name(@schedule)}. "
      "{phrases.threshold(@schedule)} {phrases.deadline(@resolution.meeting)}"
    </p>
  </hgroup>
  <FamilyTree
    family={@family}
    selected_id={@selected?.id else ""}
    own_branch={@me.branch_id}
    on.select={@wording = value}
  />
  if @selected is some(selected) {
    <div class="with-aside">
      <WordingPanel key={selected.id} resolution={@resolution} wording={selected}/>
      <SupportPanel resolution={@resolution} wording={selected}/>
    </div>
  } else {
    <p class="empty">
      "There's no wording {@wording}. It may have been withdrawn, so choose another from the tree."
    </p>
  }
  <VoteRecord entries={@resolution.entries}/>
}
