// The first screen, which lists an annual meeting's resolutions and how near each is to qualifying.
import icons { Icon }
import text_search
import ../../src/account { Me }
import ../../src/overview { Overview, Summary }
import ./layout { Shell }
import ./phrases
import ./standings { ResolutionList, WithinReach }

view OverviewScreen(meeting: Text? = none, edit search: Text = "") at "/" in Shell {
  live me = await Server.account.me()
  live found = await Server.overview.of_meeting(meeting)

  <title>"Resolutions"</title>
  if @found is some(found) {
    <Resolutions business={found} me={@me} search={edit @search}/>
  } else if @me.is_general_secretary {
    <FirstSteps/>
  } else {
    <h1>"Resolutions"</h1>
    <p class="empty">
      "Branches can bring resolutions once the general secretary has called the annual meeting."
    </p>
  }
}

view Resolutions(business: Overview, me: Me, edit search: Text) {
  live schedule = business.meeting.schedule
  live matching = business.resolutions.filter(resolution => {
    resolution.standings.any(it => text_search.contains(it.title, @search))
  })

  <header>
    <hgroup>
      <h1>"Resolutions for the {phrases.meeting_name(@schedule)}"</h1>
      <p>"{phrases.threshold(@schedule)} {phrases.deadline(business.meeting)}"</p>
    </hgroup>
    if business.voting_for is not none {
      <a class="button primary" href="/propose"><Icon name={icons.plus}/>"Propose a resolution"</a>
    }
  </header>
  if business.resolutions.is_empty() {
    <p class="empty">"No branch has brought a resolution to this meeting."</p>
    return
  }
  <Totals resolutions={business.resolutions}/>
  if me.is_general_secretary and business.meeting.phase is not :held {
    <AgendaReminder resolutions={business.resolutions}/>
  }
  if me.branch_id is some(id) {
    <WithinReach overview={business} branch_id={id} name="your branch"/>
  }
  <input
    class="short-form"
    type="search"
    aria-label="Search titles"
    placeholder="Search titles"
    value={edit @search}
  />
  if @matching.is_empty() { <p class="empty">"No title has those words in it."</p> }
  <ResolutionList resolutions={@matching} branch_id={me.branch_id} name="Your branch"/>
}

// Each resolution is counted once, by the wording that's nearest to qualifying.
view Totals(resolutions: [Summary]) {
  live shortfalls =
    resolutions.filter_map(it => it.standings.map(one => one.support.shortfall()).min())

  <dl class="stats">
    <div><dt>"Resolutions"</dt><dd>"{resolutions.size}"</dd></div>
    <div><dt>"Qualified"</dt><dd>"{@shortfalls.count(it => it == 0)}"</dd></div>
    <div><dt>"One branch short"</dt><dd>"{@shortfalls.count(it => it == 1)}"</dd></div>
    <div><dt>"Further off"</dt><dd>"{@shortfalls.count(it => it > 1)}"</dd></div>
  </dl>
}

view AgendaReminder(resolutions: [Summary]) {
  live all = resolutions.flat_map(it => it.standings)
  live waiting = @all.count(it => it.support.is_qualified() and not it.is_placed)
  live held_back = @all.count(it => it.is_placed and not it.support.is_qualified())

  if @waiting + @held_back == 0 { return }
  <p class="alert warning reminder">
    <span>
      if @waiting > 0 {
        "{@waiting.with_noun("qualified wording is", "qualified wordings are")} waiting to be placed. "
      }
      if @held_back > 0 {
        "{@held_back.with_noun("placed wording has", "placed wordings have")} fallen short. "
      }
      <a href="/agenda">"Open the agenda"</a>
    </span>
  </p>
}

view FirstSteps() {
  <hgroup>
    <h1>"Welcome"</h1><p>"There are three things to do before the branches can begin."</p>
  </hgroup>
  <div class="columns">
    <div class="card stack">
      <h2 class="row"><Icon name={icons.warehouse}/><a href="/branches">"List the branches"</a></h2>
      <p>"Add each local branch that can carry a resolution."</p>
    </div>
    <div class="card stack">
      <h2 class="row">
        <Icon name={icons.users}/><a href="/people">"Invite their secretaries"</a>
      </h2>
      <p>"Each gets a link by email, and records only their own branch's votes."</p>
    </div>
    <div class="card stack">
      <h2 class="row">
        <Icon name={icons.calendar}/><a href="/meetings">"Call the annual meeting"</a>
      </h2>
      <p>"Say when voting closes, and how many branches a wording needs."</p>
    </div>
  </div>
}
