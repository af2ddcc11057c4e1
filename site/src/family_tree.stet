// The family tree of a resolution's wordings. It's made of nested lists, so a screen reader hears
// the same shape, and the style sheet draws the lines between them.
import ../../src/resolutions { Wording }
import ./marks { Letter, Meter, Verdict }

// `own_branch` is the one that the reader is a secretary of, and `on.select` is given a letter.
pub view FamilyTree(family: [Wording], selected_id: Str, own_branch: Text?, on.select: Text) {
  <div class="family-tree">
    <Generation
      family={family}
      parent_id={none}
      selected_id={selected_id}
      own_branch={own_branch}
      on.select={on.select(value)}
    />
  </div>
}

view Generation(
  family: [Wording],
  parent_id: Text?,
  selected_id: Str,
  own_branch: Text?,
  on.select: Text,
) {
  <ul>
    for wording in family if wording.parent_id == parent_id {
      <li>
        <Node
          wording={wording}
          is_selected={wording.id == selected_id}
          is_ours={own_branch is some(id) and wording.support.branch_ids.has(id)}
          on.select={on.select(wording.letter)}
        />
        if family.any(other => other.parent_id == wording.id) {
          <Generation
            family={family}
            parent_id={wording.id}
            selected_id={selected_id}
            own_branch={own_branch}
            on.select={on.select(value)}
          />
        }
      </li>
    }
  </ul>
}

view Node(wording: Wording, is_selected: Bool, is_ours: Bool, on.select) {
  // A deep tree scrolls sideways, and a link may lead to a wording at its far end.
  task keep_in_view {
    run while is_selected

    Window.scroll_into_view("wording-{wording.letter}")
  }

  <button
    class="plain node"
    id="wording-{wording.letter}"
    aria-pressed={is_selected}
    on.click={on.select()}
  >
    <span class="heading">
      <Letter letter={wording.letter}/>
      <span>
        <strong>
          if wording.parent_id is none { "The original" } else { {wording.motion.words.title} }
        </strong>
        <small>"From {wording.proposer}"</small>
      </span>
    </span>
    <span class="standing">
      <Meter support={wording.support}/>
      <Verdict support={wording.support} is_placed={wording.is_placed}/>
    </span>
    if is_ours { <span class="ours">"Your branch"</span> }
  </button>
}
