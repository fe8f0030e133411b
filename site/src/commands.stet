// The keyboard shortcuts in an investigation, and the palette that finds a branch by its title.
import router
import widgets/shortcuts { Command }
import ../../share/tree { Tree }
import ./diagram
import ./labels

pub type Go = search | section(Text) | branch(Text)

pub const search_keys: shortcuts.Keys = "/"

pub fn with_keys() -> List<Command<Go>> {
  [
    Command { id: Go.search, label: "Find a branch", keys: search_keys },
    Command { id: Go.section(""), label: "Go to the overview", keys: "g o" },
    Command { id: Go.section("evidence"), label: "Go to the evidence", keys: "g e" },
    Command { id: Go.section("history"), label: "Go to the history", keys: "g h" },
    Command { id: Go.section("report"), label: "Go to the report", keys: "g r" },
    Command { id: Go.section("team"), label: "Go to the team", keys: "g t" },
  ]
}

pub fn in_palette(drawn: Tree) -> List<Command<Go>> {
  branches = drawn.limb(drawn.fault())
    .map(branch => Command { id: Go.branch(branch.id), label: branch.title })
  branches + with_keys().filter(command => command.id != :search)
}

pub fn follow(id: Str, go: Go) {
  match go {
    :search => {}
    :section("") => router.push("/investigations/{id}")
    :section(path) => router.push("/investigations/{id}/{path}")
    :branch(branch_id) => {
      if router.segments().last() == branch_id { diagram.show_selected_again() }
      router.push(labels.branch_address(id, branch_id))
    }
  }
}
