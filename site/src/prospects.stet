// Which branches could qualify a wording, and what that would cost its rivals. The views only put
// this into words, and share/forecasts.stet proves that its numbers would come true.
import ../../src/branches { Branch }
import ../../src/resolutions { Resolution, Wording }

pub type Outlook =
  | qualified(spare: Int)
  | closed(shortfall: Int)
  | too_few_branches
  | within_reach(shortfall: Int)

pub fn outlook(resolution: Resolution, wording: Wording) -> Outlook {
  spec short_by = wording.support.needed - wording.support.branch_ids.size
  spec is_open = resolution.meeting.phase is :open
  spec are_enough = resolution.branches.size >= wording.support.needed
  claim match result {
    :qualified(spare) => short_by <= 0 and spare == -short_by
    :closed(shortfall) => shortfall == short_by > 0 and not is_open
    :too_few_branches => short_by > 0 and is_open and not are_enough
    :within_reach(shortfall) => shortfall == short_by > 0 and is_open and are_enough
  }

  support = wording.support
  if support.is_qualified() { return :qualified(support.branch_ids.size - support.needed) }
  if resolution.meeting.phase is not :open { return :closed(support.shortfall()) }
  if resolution.branches.size < support.needed { return :too_few_branches }
  :within_reach(support.shortfall())
}

// The branches that count toward one rival wording, or toward none if `rival` is none. `fatal_loss`
// is how many would have to leave for it to fall short, if qualifying this wording could take that
// many.
pub data Camp { rival: Text?, members: List<Branch>, fatal_loss: Int? = none }

// Sorts the branches that could adopt a wording by where they stand now.
pub fn camps(resolution: Resolution, wording: Wording) -> List<Camp> {
  // No branch that could help is left out, and none is named that couldn't.
  claim if resolution.wordings.has(wording) and is_true_count(resolution.wordings) {
    every branch in resolution.branches {
      (any camp in result { camp.members.has(branch) }) == not backs(branch, wording)
    }
  }

  claim every camp in result { not camp.members.is_empty() }
  claim every camp in result {
    if camp.rival is none {
      camp.fatal_loss is none and every branch in camp.members {
        resolution.branches.has(branch)
          and every other in resolution.wordings { not backs(branch, other) }
      }
    } else {
      any rival in resolution.wordings {
        rival.id != wording.id and camp == camp_of(resolution, rival, wording)
      }
    }
  }

  uncommitted = resolution.branches.filter(branch => {
    not resolution.wordings.any(it => it.support.branch_ids.has(branch.id))
  })

  rivals = resolution.wordings.filter(it => it.id != wording.id)
  all = [Camp { rival: none, members: uncommitted }]
    + rivals.map(it => camp_of(resolution, it, wording))
  all.filter(camp => not camp.members.is_empty())
}

fn camp_of(resolution: Resolution, rival: Wording, wording: Wording) -> Camp {
  claim result.rival == rival.letter
  claim result.members == resolution.branches.filter(branch => backs(branch, rival))

  // No rival is sunk without a warning, even if all the branches that are asked for come from it.
  spec spare = rival.support.branch_ids.size - rival.support.needed
  spec asked_for = wording.support.needed - wording.support.branch_ids.size
  claim if 0 <= spare < asked_for {
    result.fatal_loss == spare + 1
  } else {
    result.fatal_loss is none
  }

  Camp {
    rival: rival.letter,
    members: backers_of(resolution, rival),
    fatal_loss: if rival.support.fatal_loss() is some(loss)
        and loss <= wording.support.shortfall() {
      loss
    } else {
      none
    },
  }
}

pub fn backers_of(resolution: Resolution, wording: Wording) -> List<Branch> {
  resolution.branches.filter(branch => wording.support.branch_ids.has(branch.id))
}

spec fn backs(branch: Branch, wording: Wording) -> Bool {
  wording.support.branch_ids.has(branch.id)
}

// What src/count_spec.stet proves of the server's counts.
spec fn is_true_count(family: [Wording]) -> Bool {
  every one in family {
    every other in family {
      if one.id == other.id {
        one.support == other.support
      } else {
        every id in one.support.branch_ids { not other.support.branch_ids.has(id) }
      }
    }
  }
}
