// Says in words what a change does to the explanations above it.
import ./board { Board, Box, Outlook, Tally }
import ./logic { Standing }
import ./tree { Tree }

// A sentence for each box that is or was an explanation, and whose own standing differs, from the
// bottom up. It's empty if there are none.
pub fn describe(before: Outlook, after: Outlook) -> Text {
  changed = after.boxes.values().filter(box => {
    before.boxes.get(box.id) is some(earlier)
      and not (earlier.is_cause and box.is_cause)
      and earlier.standing() != box.standing()
  })

  changed.reversed().map(box => sentence(box)).join(" ")
}

fn sentence(box: Box) -> Text {
  match (box.depth, box.standing()) {
    (0, :ruled_out) => "Nothing survives."
    (0, :confirmed) => "The fault is explained."
    (0, :open) => "The fault is open again."
    (_, :ruled_out) => "“{box.branch.title}” falls."
    (_, :confirmed) => "“{box.branch.title}” is confirmed."
    (_, :open) => "“{box.branch.title}” is open again."
  }
}

pub fn of_ruling(board: Board, cause_id: Str, verdict: Standing) -> Text {
  var ruled = copy board
  ruled.tallies[cause_id] = Tally { verdict }
  describe(board.outlook(), ruled.outlook())
}

// `box_ids` are those of a branch and all that's under it.
pub fn of_removal(board: Board, box_ids: [Text]) -> Text {
  rest = board.tree.branches.filter(branch => not box_ids.has(branch.id))
  describe(
    board.outlook(),
    Board { tree: Tree { branches: rest }, tallies: board.tallies }.outlook(),
  )
}
