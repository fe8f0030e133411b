// Opening an investigation, and listing those that someone is part of.
import server/backend { Tx, User }
import ./access
import ./account
import ./state { Investigation, State }

pub type Title = state.Title

pub data Listed { key id: Text, title: Text, lead: Text, opened_at: Moment }

export query list(user: User, db: State) -> List<Listed> {
  access.investigation_ids(db, user).filter_map(id => {
    Investigation { lead_id, opened_at, title } = try db.investigations.get(id)
    Listed { id, title, lead: account.name_of(db, lead_id), opened_at }
  })
}

export mutation open(edit db: State, edit tx: Tx, title: Title) -> Text {
  id = tx.new_id()
  db.investigations.insert(id, Investigation { lead_id: tx.user_id, opened_at: tx.now, title })
  id
}
