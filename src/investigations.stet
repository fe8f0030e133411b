// Opening an investigation, and listing those that someone is part of.
import server/backend { Tx, User }
import ./access { Action, TeamRole, Viewer }
import ./account
import ./state { Investigation, State }

pub type Title = state.Title

pub data Summary {
  key id: Text,
  title: Text,
  lead: Text,
  opened_at: Moment,
  role: TeamRole,
  allowed: List<Action>,
}

fn summarize(db: State, viewer: Viewer) -> Summary {
  Summary {
    id: viewer.investigation_id,
    title: viewer.investigation.title,
    lead: account.name_of(db, viewer.investigation.lead_id),
    opened_at: viewer.investigation.opened_at,
    role: viewer.role,
    allowed: access.allowed(db, viewer),
  }
}

export query list(user: User, db: State) -> List<Summary> {
  access.viewers(db, user).map(viewer => summarize(db, viewer))
}

export query summary(user: User, db: State, id: Text) -> Summary {
  summarize(db, access.viewer(db, user, id))
}

export mutation open(edit db: State, edit tx: Tx, title: Title) -> Text {
  id = tx.new_id()
  db.investigations.insert(id, Investigation { lead_id: tx.user_id, opened_at: tx.now, title })
  db.seats.insert((id, tx.user_id), :engineer)
  id
}
