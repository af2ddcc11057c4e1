// The agenda as delegates will get it, and beside that, the general secretary's tools for it.
import editing { Draft }
import icons { Icon }
import locale
import extra/sortable { Sortable }
import widgets/dialog
import ../../share/ordering { moved }
import ../../src/agenda { Agenda, Item }
import ./layout { Field, Shell }
import ./marks { Letter }
import ./phrases
import ./shown_text { ShownText }

view AgendaScreen(meeting: Text? = none) at "/agenda" in Shell {
  live found = await Server.agenda.of_meeting(meeting)
  var heading_id: Text? = none

  <title>"Agenda"</title>
  <header class="screen-only">
    <h1>"Agenda"</h1>
    <button on.click={Window.print()}><Icon name={icons.printer}/>"Print"</button>
  </header>
  if @found is some(found) {
    <div class="with-aside">
      <PrintedAgenda business={found}/>
      <aside class="stack screen-only">
        <Waiting business={found}/>
        if found.may_arrange and not found.items.is_empty() {
          <RunningOrder items={found.items} on.head={@heading_id = value}/>
        }
        if not found.held_back.is_empty() {
          <HeldBack business={found} on.head={@heading_id = value}/>
        }
      </aside>
    </div>
    // The dialog stays if someone else takes its item off, and a save is then refused.
    listed = found.items + found.held_back + found.waiting
    if listed.first_where(it => it.wording_id == @heading_id) is some(item) {
      <HeadingDialog item={item} on.close={@heading_id = none}/>
    }
  } else {
    <p class="empty">"No annual meeting has been called yet."</p>
  }
}

view PrintedAgenda(business: Agenda) {
  live schedule = business.meeting.schedule

  <article class="card paper">
    <hgroup>
      <h2>"Resolutions before the {phrases.meeting_name(@schedule)}"</h2>
      <p>"{locale.date(@schedule.held_on, :long)}, at {@schedule.place}"</p>
    </hgroup>
    if business.items.is_empty() { <p class="empty">"Nothing is on the agenda."</p> }
    for index, item in business.items {
      <div class="item">
        <h3>"{index + 1}. {heading_of(item)}"</h3>
        <ShownText text={item.text}/>
        <p class="muted carried-by">
          "Wording {item.letter}, carried in these words by {locale.list(item.carried_by)}."
        </p>
      </div>
    }
  </article>
}

view Waiting(business: Agenda) {
  <div class="waiting">
    <h2>"Qualified, but not placed"</h2>
    if business.waiting.is_empty() { <p class="muted">"No qualified wording is waiting."</p> }
    <ul class="list">
      for item in business.waiting {
        <li>
          <Label item={item}>
            if business.items.first_where(it => it.resolution_id == item.resolution_id)
                is some(rival) {
              <small class="warning">"Wording {rival.letter} is already on the agenda."</small>
            }
          </Label>
          if business.may_arrange {
            <button
              class="primary small"
              aria-label="Place {name_of(item)}"
              on.click={await Server.agenda.place(item.wording_id)}
            >
              "Place"
            </button>
          }
        </li>
      }
    </ul>
  </div>
}

view RunningOrder(items: List<Item>, on.head: Text) {
  // A row stays where it was dropped while the move is being saved.
  live moves = Server.agenda.move.pending.map(call => (call.args.wording_id, call.args.before))
  live shown = with_moves(items, @moves)

  <div class="running-order">
    <h2>"Order of business"</h2>
    <p class="muted">"Drag an item to move it."</p>
    <Sortable
      items={@shown}
      id={item => item.wording_id}
      name={item => name_of(item)}
      label="Order of business"
      on.move={Server.agenda.move(value.id, value.before)}
    >
      view row(item) {
        <Label item={item}/> <ItemButtons item={item} on.head={on.head(item.wording_id)}/>
      }
    </Sortable>
  </div>
}

fn with_moves(items: [Item], moves: [(Text, Text?)]) -> List<Item> {
  var ids = items.map(item => item.wording_id)
  for (id, before) in moves {
    if moved(copy ids, id, before) is some(order) { ids = order }
  }

  items.sorted_by(item => ids.find(item.wording_id) else panic("a move keeps every item"))
}

view HeldBack(business: Agenda, on.head: Text) {
  <div class="held-back">
    <h2>"Held back"</h2>
    <p class="muted">
      "These were placed, and then fell short. Each returns to the agenda if it qualifies again."
    </p>
    <ul class="list">
      for item in business.held_back {
        <li>
          <Label item={item}/>
          if business.may_arrange {
            <ItemButtons item={item} on.head={on.head(item.wording_id)}/>
          }
        </li>
      }
    </ul>
  </div>
}

view Label(item: Item, children: view()) {
  <div class="label">
    <Letter letter={item.letter}/>
    <div>
      <a href="/resolutions/{item.resolution_id}?wording={item.letter}">{heading_of(item)}</a>
      <small class="muted">
        "Has {phrases.branch_count(item.carried_by.size)}, and needs {item.support.needed}"
      </small>
      children()
    </div>
  </div>
}

view ItemButtons(item: Item, on.head) {
  <div class="item-buttons">
    <button class="ghost small" aria-label="Heading for {name_of(item)}" on.click={on.head()}>
      "Heading"
    </button>
    <button
      class="ghost small"
      aria-label="Take off {name_of(item)}"
      on.click={await Server.agenda.take_off(item.wording_id)}
    >
      "Take off"
    </button>
  </div>
}

view HeadingDialog(item: Item, on.close) {
  var draft = Draft.of(item.heading)

  <dialog.Dialog class="roomy" aria-label="An item's heading" on.close={on.close()}>
    <h2>"The heading for wording {item.letter}"</h2>
    <form
      edits={edit @draft}
      key={item.wording_id}
      on.submit={
        await Server.agenda.set_heading(item.wording_id, form)
        on.close()
      }
    >
      <div class="quoted" tabindex="0"><ShownText text={item.text}/></div>
      <Field
        label="Heading"
        hint="Leave it blank to use the resolution's title, “{item.title}”."
        value={edit @draft}
        autofocus
        autocomplete="off"
      />
      <footer>
        <button type="button" on.click={on.close()}>"Cancel"</button>
        <button class="primary">"Save"</button>
      </footer>
    </form>
  </dialog.Dialog>
}

fn heading_of(item: Item) -> Text {
  if item.heading.is_empty() { item.title } else { item.heading }
}

fn name_of(item: Item) -> Text { "{heading_of(item)}, wording {item.letter}" }
