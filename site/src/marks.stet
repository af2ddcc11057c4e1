// The small marks that stand for a wording and its support, on every screen.
import locale
import ../../src/signatures { Signature }
import ../../share/tally { Support }

// A letter keeps its colour from screen to screen.
pub view Letter(letter: Str) {
  live hue = Int(letter.bytes.last() else 0) % 6 + 1

  <span class="letter badge hue-{@hue}">{letter}</span>
}

// With more segments than this, each would be too thin to see.
const most_segments = 20

// Has a segment for each branch that's needed, and fills one for each that counts.
pub view Meter(support: Support) {
  live count = support.branch_ids.size

  <span class="meter" class.qualified={support.is_qualified()}>
    if support.needed <= most_segments {
      <span class="segments" aria-hidden="true">
        for i in 0..support.needed { <i class.filled={i < @count}></i> }
      </span>
    } else {
      <progress aria-hidden="true" value={@count} max={support.needed}></progress>
    }
    <span class="count">"{@count} of {support.needed}"</span>
  </span>
}

pub view Verdict(support: Support, is_placed: Bool) {
  if support.is_qualified() and is_placed {
    <span class="verdict badge placed">"On agenda"</span>
  } else if support.is_qualified() {
    <span class="verdict badge success">"Qualified"</span>
  } else if support.shortfall() == 1 {
    <span class="verdict badge warning">"One short"</span>
  } else {
    <span class="verdict badge">"{support.shortfall()} short"</span>
  }
}

// People choose their own names. So the role is in bold, to set it apart from them, and `bdi` keeps
// a name from reversing the text that follows it.
pub view Signed(signature: Signature) {
  <bdi>{signature.name}</bdi>
  if signature.is_general_secretary { " " <b>"(general secretary)"</b> }
  ", {locale.date(signature.day)}"
}
