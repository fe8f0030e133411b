// The lead's tools for drawing the tree.
import calls
import editing { Draft }
import icons { Icon }
import router
import widgets/dialog
import widgets/menus
import ../../share/board { Board, Box }
import ../../share/changes
import ../../share/logic { Gate }
import ../../share/tree { Branch }
import ../../src/drawing { Wording }
import ./labels
import ./layout { Field, FormDialog, NotesField }
import ./share_dialog { ShareDialog }
import ./addresses

pub view AddBranchForm(id: Text, board: Board, parent: Branch) {
  var is_sharing = false

  <form
    class="row"
    key={parent.id}
    on.submit={
      _ = await Server.drawing.add(id, parent.id, form)
      form.reset()
    }
  >
    <div>
      <input
        name="title"
        aria-label="New branch"
        placeholder={
          if parent.gate is :needs_all {
            "What else does this need?"
          } else {
            "What could cause this?"
          }
        }
        required
        autocomplete="off"
      />
    </div>
    <button><Icon name={icons.plus}/>"Add"</button>
    if board.tallies.any((cause_id, _) => cause_id != parent.cause_id()) {
      <button
        type="button"
        aria-label="Share an existing cause"
        data-tip="Share an existing cause"
        on.click={@is_sharing = true}
      >
        <Icon name={icons.link_2}/>"Share"
      </button>
    }
  </form>
  if @is_sharing {
    <ShareDialog id={id} board={board} parent={parent} on.close={@is_sharing = false}/>
  }
}

pub view GatePicker(id: Text, branch: Branch) {
  <div class="segmented end" role="group" aria-label="How many branches it needs">
    for gate in Gate.all key gate {
      <button
        class="small"
        aria-pressed={gate == branch.gate}
        on.click={await Server.drawing.set_gate(id, branch.id, gate)}
      >
        {labels.gate_label(gate)}
      </button>
    }
  </div>
}

// `has_record` is whether the branch has evidence or a ruling of its own.
pub view BranchMenu(id: Text, board: Board, box: Box, has_record: Bool) {
  live limb = board.tree.limb(box.branch).map(branch => branch.id)
  live removal = calls.deciding_on(@limb)
  live staying = board.tree.staying_elsewhere(@limb)
  live promise = calls.deciding_on(@staying)
  var is_editing = false

  action remove() {
    skip if running

    under = (@limb.size - 1).with_noun("branch", "branches")
    also = if box.is_cause { "" } else { "That takes the {under} under it too." }
    stays = @staying.map(it => "“{board.tree.title_of(it)}” is shared, and will stay elsewhere.")
    sentences = [Text(also)] + stays + [changes.of_removal(board, @limb)]
    detail = sentences.filter(it => not it.is_empty()).join(" ")
    if await dialog.confirm(
      "Remove “{box.branch.title}”?",
      detail: detail,
      accept: "Remove",
      is_destructive: true,
    ) {
      parent = board.tree.path_to(box.id).last() else panic("the fault can't be removed")
      await Server.drawing.remove(id, box.id, @removal.seen, @promise.seen)
      router.replace(addresses.branch_address(id, parent))
    }
  }

  <menus.Menu class="ghost small end" aria-label="Change this branch">
    view label() { <Icon name={icons.pencil}/>"Change" }
    <menus.MenuItem on.click={@is_editing = true}>"Edit the wording"</menus.MenuItem>
    if box.depth > 0 {
      <menus.MenuItem on.click={remove()}>"Remove it"</menus.MenuItem>
    }
  </menus.Menu>
  if @is_editing {
    <WordingDialog
      id={id}
      branch={box.branch}
      has_record={has_record}
      on.close={@is_editing = false}
    />
  }
}

view WordingDialog(id: Text, branch: Branch, has_record: Bool, on.close) {
  var draft = Draft.of(Wording { title: branch.title, notes: branch.notes })

  <FormDialog title="Edit the wording" on.close={on.close()}>
    <form
      edits={edit @draft}
      key={branch.cause_id()}
      on.submit={
        await Server.drawing.reword(id, branch.cause_id(), form)
        on.close()
      }
    >
      if has_record {
        <p class="notice">
          "Its evidence and rulings will stay with it. A different cause needs a new branch."
        </p>
      }
      <Field label="Title" value={edit @draft.title} required autocomplete="off"/>
      <NotesField label="Notes" value={edit @draft.notes}/>
      <footer>
        <button type="button" on.click={on.close()}>"Cancel"</button>
        <button class="primary">"Save"</button>
      </footer>
    </form>
  </FormDialog>
}
