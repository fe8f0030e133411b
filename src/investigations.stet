// Opening an investigation, and seeing where it stands.
import server/backend { Tx, User }
import server/private_rows { Private }
import ../share/board { Board, Progress }
import ../share/texts { Notes, Title }
import ../share/tree { Branch, Tree }
import ./access { Action, TeamRole, Viewer }
import ./account
import ./history { Deed }
import ./state { Investigation, State }

pub data Summary {
  key id: Text,
  title: Text,
  lead: Text,
  opened_at: Moment,
  role: TeamRole,
  allowed: List<Action>,
  progress: Progress,
  is_concluded: Bool,
  revision: Int,
}

fn summarize(db: State, viewer: Viewer) -> Summary {
  summed = viewer.board(db)
  Summary {
    id: viewer.investigation_id,
    title: summed.tree.fault().title,
    lead: account.name_of(db, viewer.investigation.lead_id),
    opened_at: viewer.investigation.opened_at,
    role: viewer.role,
    allowed: access.allowed(db, viewer),
    progress: summed.outlook().progress(),
    is_concluded: viewer.conclusion(db) is not none,
    revision: history.revision(db, viewer),
  }
}

export query list(user: User, db: State) -> List<Summary> {
  access.viewers(db, user).map(viewer => summarize(db, viewer))
}

export query summary(user: User, db: State, id: Text) -> Summary {
  summarize(db, access.viewer(db, user, id))
}

export query standing(user: User, db: State, id: Text) -> Board {
  // What the page is sent is true to what's saved.
  claim if succeeds {
    (evidence, rulings) = (state.saved_rows(db.evidence, id), state.saved_rows(db.rulings, id))
    db.has_tree(id, result.tree)
      and (every cause_id: Text {
        result.tallies.has(cause_id) == result.tree.is_cause(cause_id)
      })
      and (every cause_id, counted in result.tallies {
        board.sums_up(counted, result.tree, evidence, rulings, cause_id)
      })
  }

  access.viewer(db, user, id).board(db)
}

export mutation open(edit db: State, edit tx: Tx, title: Title, notes: Notes = "") -> Text {
  id = tx.new_id()
  db.found(id, Investigation { lead_id: tx.user_id, opened_at: tx.now })
  fault = Branch { id: tx.new_id(), parent: none, title, notes }
  db.trees.insert(id, Private(id, Tree { branches: [fault] }))

  opening = Deed { topic: :investigation, deed: "opened the investigation", quote: title }
  history.note(edit db, tx, access.actor(db, tx, id, :draw), opening)
  id
}
