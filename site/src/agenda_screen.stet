// The agenda as delegates will get it, and beside that, the general secretary's tools for it.
import icons { Icon }
import locale
import extra/sortable { Sortable }
import ../../share/ordering { moved }
import ../../src/agenda { Agenda, Item }
import ./layout { Shell }
import ./marks { Letter }
import ./motion_text { MotionText }
import ./phrases

view AgendaScreen(meeting: Text? = none) at "/agenda" in Shell {
  live found = await Server.agenda.of_meeting(meeting)

  <title>"Agenda"</title>
  <header class="screen-only">
    <h1>"Agenda"</h1>
    <button on.click={Window.print()}><Icon name={icons.printer}/>"Print"</button>
  </header>
  if @found is some(found) {
    <div class="with-aside">
      <Paper business={found}/>
      <aside class="stack screen-only">
        <Waiting business={found}/>
        if found.may_arrange and not found.items.is_empty() { <RunningOrder items={found.items}/> }
        if not found.held_back.is_empty() { <HeldBack business={found}/> }
      </aside>
    </div>
  } else {
    <p class="empty">"No annual meeting has been called yet."</p>
  }
}

view Paper(business: Agenda) {
  live schedule = business.meeting.schedule

  <article class="card paper">
    <hgroup>
      <h2>"Resolutions before the {phrases.meeting_name(@schedule)}"</h2>
      <p>"{locale.date(@schedule.held_on, :long)}, at {@schedule.place}"</p>
    </hgroup>
    if business.items.is_empty() { <p class="empty">"Nothing is on the agenda."</p> }
    for index, item in business.items {
      <div class="item">
        <h3>"{index + 1}. {item.title}"</h3>
        <MotionText text={item.text}/>
        <p class="muted carried-by">
          "Wording {item.letter}, carried in these words by {locale.list(item.carried_by)}."
        </p>
      </div>
    }
  </article>
}

view Waiting(business: Agenda) {
  <div class="waiting">
    <h2>"Qualified, but not placed"</h2>
    if business.waiting.is_empty() { <p class="muted">"No qualified wording is waiting."</p> }
    <ul class="list">
      for item in business.waiting {
        <li>
          <Label item={item}>
            if business.items.first_where(it => it.resolution_id == item.resolution_id)
                is some(rival) {
              <small class="warning">"Wording {rival.letter} is already on the agenda."</small>
            }
          </Label>
          if business.may_arrange {
            <button
              class="primary small"
              aria-label="Place {name_of(item)}"
              on.click={await Server.agenda.place(item.wording_id)}
            >
              "Place"
            </button>
          }
        </li>
      }
    </ul>
  </div>
}

view RunningOrder(items: List<Item>) {
  // A row stays where it was dropped while the move is being saved.
  live moves = Server.agenda.move.pending.map(call => (call.args.wording_id, call.args.before))
  live shown = with_moves(items, @moves)

  <div class="running-order">
    <h2>"Order of business"</h2>
    <p class="muted">"Drag an item to move it."</p>
    <Sortable
      items={@shown}
      id={item => item.wording_id}
      name={item => name_of(item)}
      label="Order of business"
      on.move={Server.agenda.move(value.id, value.before)}
    >
      view row(item) { <Label item={item}/> <TakeOffButton item={item}/> }
    </Sortable>
  </div>
}

fn with_moves(items: [Item], moves: [(Text, Text?)]) -> List<Item> {
  var ids = items.map(item => item.wording_id)
  for (id, before) in moves {
    if moved(copy ids, id, before) is some(order) { ids = order }
  }

  items.sorted_by(item => ids.find(item.wording_id) else panic("a move keeps every item"))
}

view HeldBack(business: Agenda) {
  <div class="held-back">
    <h2>"Held back"</h2>
    <p class="muted">
      "These were placed, and then fell short. Each returns to the agenda if it qualifies again."
    </p>
    <ul class="list">
      for item in business.held_back {
        <li>
          <Label item={item}/>
          if business.may_arrange { <TakeOffButton item={item}/> }
        </li>
      }
    </ul>
  </div>
}

view Label(item: Item, children: view()) {
  <div class="label">
    <Letter letter={item.letter}/>
    <div>
      <a href="/resolutions/{item.resolution_id}?wording={item.letter}">{item.title}</a>
      <small class="muted">
        "Has {phrases.branch_count(item.carried_by.size)}, and needs {item.support.needed}"
      </small>
      children()
    </div>
  </div>
}

view TakeOffButton(item: Item) {
  <button
    class="ghost small"
    aria-label="Take off {name_of(item)}"
    on.click={await Server.agenda.take_off(item.wording_id)}
  >
    "Take off"
  </button>
}

fn name_of(item: Item) -> Text { "{item.title}, wording {item.letter}" }
