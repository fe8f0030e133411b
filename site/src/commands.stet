// The keyboard shortcuts in an investigation, and the palette that finds a branch by its title.
import router
import widgets/shortcuts { Command }
import ../../share/board { Board }
import ../../share/tree { Branch }
import ./diagram
import ./naming { Names }
import ./addresses

pub type Go = search | section(Text) | branch(Branch)

pub const search_keys: shortcuts.Keys = "/"

pub fn with_keys() -> List<Command<Go>> {
  [
    Command { id: Go.search, label: "Find a branch", keys: search_keys },
    Command { id: Go.section(""), label: "Go to the overview", keys: "g o" },
    Command { id: Go.section("evidence"), label: "Go to the evidence", keys: "g e" },
    Command { id: Go.section("history"), label: "Go to the history", keys: "g h" },
    Command { id: Go.section("report"), label: "Go to the report", keys: "g r" },
    Command { id: Go.section("team"), label: "Go to the team", keys: "g t" },
  ]
}

pub fn in_palette(board: Board) -> List<Command<Go>> {
  (boxes, names) = (board.outlook().by_cause().values(), Names(board))
  branches =
    boxes.map(box => Command { id: Go.branch(box.branch), label: names.of(box.branch.cause_id()) })
  branches + with_keys().filter(command => command.id != :search)
}

pub fn follow(id: Str, board: Board, go: Go) {
  match go {
    :search => {}
    :section("") => router.push("/investigations/{id}")
    :section(path) => router.push("/investigations/{id}/{path}")
    :branch(branch) => {
      if addresses.selected_box(board.outlook())?.id == branch.id { diagram.show_selected_again() }
      router.push(addresses.branch_address(id, branch))
    }
  }
}
