// What becomes of unsent typing when its secretary is moved to another branch. These start from the
// smaller season that's described in season.tests.
import test_tabs { BrowserTab, css }
import server/scenarios { becomes_true, wait }
import ./coop { Secretary }
import ./main { play }
import ./resolutions
import ./screens { has_voted, variation_title, type_hands, type_line, type_wording }
import ./season { Prairie, prairie, rail_a_choice }

with scenarios, test_tabs

fn names(tab: BrowserTab, secretary: Secretary) -> Bool {
  tab.has_text(css("form"), secretary.branch_name)
}

test "a variation that was typed for a branch that closes isn't offered to its secretary's next" {
  play(() => {
    season = prairie()
    (office, unity, biggar) = (season.office, season.unity, season.biggar)
    tab = unity.client.open_tab(season.rail_b.address)
    tab.click("Make a variation")
    was_named = names(tab, unity)
    type_wording(tab, "Leases cars", "That we lease cars.")
    office.close_branch(unity.branch_id)
    wait(15s)
    office.appoint("unity", biggar.branch_id)
    wait(15s)
    expect tab.value("The exact words") == season.rail_b.words.text
    expect tab.value(variation_title) == "" and not tab.is_checked(has_voted)
    expect was_named and names(tab, biggar) and not names(tab, unity)

    tab.click("Add the variation")
    expect office.counts(season.rail_a) == [2, 2]
  })
}

test "an unsent resolution comes back only for the branch that it was typed for" {
  play(() => {
    season = prairie()
    (office, unity, biggar) = (season.office, season.unity, season.biggar)
    tab = unity.client.open_tab("/propose")
    type_wording(tab, "Fees", "That fees be halved.")
    tab.click("Cancel")
    office.appoint("unity", biggar.branch_id)
    tab.click("Propose a resolution")
    for _ in 0..2 {
      expect tab.value("Title") == "" and tab.value("The exact words") == ""
      expect names(tab, biggar) and not tab.is_checked(has_voted)
      expect not tab.screen().contains("Fees")
      tab.reload()
    }

    office.appoint("unity", unity.branch_id)
    if each(false, true) { tab.reload() } else { wait(15s) }
    expect names(tab, unity) and tab.value("Title") == "Fees" and tab.value("In favour") == "9"

    tab.click("Propose it")
    fees = office.client.send(Server.resolutions.one(office.overview().resolutions[2].id))
    expect fees.title == "Fees" and fees.wordings[0].proposer == "Unity"
    expect fees.entries.map(
      it => "{it.branch} {it.vote.held_on} {it.vote.in_favour}–{it.vote.against}"
    ) == ["Unity 2027-02-20 9–2"]
  })
}

test "a form for a single vote closes and says why, and is empty when it's opened again" {
  play(() => {
    season = prairie()
    tab = season.unity.client.open_tab(season.dryers.address)
    tab.click("Record our vote")
    type_hands(tab, "2027-02-20", 9, 2)
    season.office.appoint("unity", season.biggar.branch_id)
    why = "You're now the secretary of another branch, so the form has been closed."
    expect becomes_true(15s, () => tab.is_visible(why) and not tab.is_visible("Record the vote"))

    tab.click("Record our vote")
    expect ["Day of your meeting", "In favour", "Against"].all(it => tab.value(it) == "")
    expect season.office.counts(season.dryers) == [2]
  })
}

// ## Every form that takes a vote

table Form   | button: Str {
  resolution | "Propose it"
  variation  | "Add the variation"
  vote       | "Record the vote"
  rescission | "Record the vote"
  minutes    | "Save the minutes"
}

// What becomes of the form before the move. One that's `behind` is sent before its page has heard.
type Fate = left_open | behind | canceled | reloaded | closed

// Gets there by links, as a secretary would, so that the page keeps whatever it's holding.
fn open_form(tab: BrowserTab, season: Prairie, secretary: Secretary, form: Form) {
  if form is :minutes {
    for target in ["Branches", secretary.branch_name, "Enter minutes"] { tab.click(target) }
    return
  }

  tab.click("Resolutions")
  if form is :resolution { return tab.click("Propose a resolution") }
  tab.click(css("h2 a[href='/resolutions/{season.rail_a.resolution_id}']"))
  tab.click(match form {
    :variation => "Make a variation"
    :vote => "Record our vote"
    else => "Record a motion to rescind"
  })
}

// Either branch could save this, since each has carried Rail A and still counted toward it then.
fn fill_in(tab: BrowserTab, form: Form) {
  match form {
    :resolution | :variation => type_wording(tab, "Fees", "That fees be halved.")
    :vote | :rescission => type_hands(tab, "2027-02-20", 9, 2)
    :minutes => type_line(tab, 1, rail_a_choice, 9, 2)
  }

  tab.type("Day of your meeting", "2026-12-10")
  tab.type("Note (optional)", "Moved by Olson")
}

test "nothing that was typed for one branch is in another's form, or can be saved as its" {
  set_time_limit(5m)
  play(() => {
    season = prairie()
    (office, unity, biggar) = (season.office, season.unity, season.biggar)
    (form, fate, is_closing) = (each(Form.all), each(Fate.all), each(false, true))
    var tab = unity.client.open_tab("/")
    open_form(tab, season, unity, form)
    fill_in(tab, form)
    wait(5s)
    match fate {
      :left_open => {}
      :behind => {
        tab.set_network(:late_request(2s))
        tab.click(form.button)
      }
      :canceled => tab.click("Cancel")
      :reloaded => tab.reload()
      :closed => tab.close()
    }

    if is_closing {
      office.close_branch(unity.branch_id)
      wait(15s)
    }

    office.appoint("unity", biggar.branch_id)
    wait(15s)
    if fate is :closed { tab = unity.client.open_tab("/") } else { tab.set_network(:ok) }
    if not tab.is_visible(form.button) { open_form(tab, season, biggar, form) }

    // A dialog has no draft, so if its page is lost, a notice quotes what was in it.
    is_quoted = form is :vote | :rescission and fate is :reloaded | :closed
    expect is_quoted or not tab.has_text(css("main"), "Moved by Olson")
    expect not tab.is_visible("Note (optional)") or tab.value("Note (optional)") == ""
    expect not tab.is_visible("The exact words")
      or not tab.value("The exact words").contains("fees")

    for _ in 0..2 { tab.click(form.button) }
    expect office.overview().resolutions.size == 2
    rail = office.resolution(season.rail_a)
    expect rail.wordings.size == 2 and rail.entries.size == 6
  })
}

test "a draft can still be read while its secretary has no branch" {
  play(() => {
    season = prairie()
    tab = season.unity.client.open_tab("/propose")
    type_wording(tab, "Fees", "That fees be halved.")
    season.office.close_branch(season.unity.branch_id)
    wait(15s)
    expect not tab.is_visible("Propose it") and tab.is_visible("That fees be halved.")
  })
}
