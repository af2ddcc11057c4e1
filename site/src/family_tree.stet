// The family tree of a resolution's wordings. It's made of nested lists, so a screen reader hears
// the same shape, and the style sheet draws the lines between them.
import ../../src/resolutions { Wording }
import ./marks { Letter, Meter, Verdict }

// `own_branch` is the one that the reader is a secretary of, and `on.select` is given a letter.
pub view FamilyTree(family: [Wording], selected_id: Str, own_branch: Text?, on.select: Text) {
  <div class="family-tree">
    <Generation
      family={family}
      parent_id={none}
      depth={1}
      selected_id={selected_id}
      own_branch={own_branch}
      on.select={on.select(value)}
    />
  </div>
}

// A browser runs out of stack if views nest much over 100 deep. So this generation's list has all
// the later ones too, and those name their parents.
const last_generation = 30

view Generation(
  family: [Wording],
  parent_id: Text?,
  depth: Int,
  selected_id: Str,
  own_branch: Text?,
  on.select: Text,
) {
  live is_last = depth == last_generation
  live later_ids = if @is_last { descendant_ids(family, parent_id) } else { Set<Text>() }

  <ul>
    for wording in family if wording.parent_id == parent_id or @later_ids.has(wording.id) {
      <li>
        <Node
          wording={wording}
          parent_letter={
            if wording.parent_id == parent_id {
              none
            } else {
              family.first_where(it => it.id == wording.parent_id)?.letter
            }
          }
          is_selected={wording.id == selected_id}
          is_ours={own_branch is some(id) and wording.support.branch_ids.has(id)}
          on.select={on.select(wording.letter)}
        />
        if not @is_last and family.any(other => other.parent_id == wording.id) {
          <Generation
            family={family}
            parent_id={wording.id}
            depth={depth + 1}
            selected_id={selected_id}
            own_branch={own_branch}
            on.select={on.select(value)}
          />
        }
      </li>
    }
  </ul>
}

// One pass finds them all, since a family has each parent before its variations.
fn descendant_ids(family: [Wording], ancestor_id: Text?) -> Set<Text> {
  var ids = Set<Text>()
  for wording in family {
    if wording.parent_id == ancestor_id or (wording.parent_id is some(id) and ids.has(id)) {
      _ = ids.add(wording.id)
    }
  }

  ids
}

// `parent_letter` is for a wording that isn't drawn under its parent.
view Node(wording: Wording, parent_letter: Text?, is_selected: Bool, is_ours: Bool, on.select) {
  // A deep tree scrolls sideways, and a link may lead to a wording at its far end.
  task keep_in_view {
    run while is_selected

    Window.scroll_into_view("wording-{wording.letter}")
  }

  <button
    class="plain node"
    id="wording-{wording.letter}"
    aria-pressed={is_selected}
    on.click={on.select()}
  >
    <span class="heading">
      <Letter letter={wording.letter}/>
      <span>
        <strong>
          if wording.parent_id is none {
            "The original"
          } else {
            {wording.version.words.shown_title()}
          }
        </strong>
        <small>"From {wording.proposer}"</small>
        if parent_letter is some(letter) { <small class="parent">"A variation of {letter}"</small> }
      </span>
    </span>
    <span class="standing">
      <Meter support={wording.support}/>
      <Verdict support={wording.support} is_placed={wording.is_placed}/>
    </span>
    if is_ours { <span class="ours">"Your branch"</span> }
  </button>
}
