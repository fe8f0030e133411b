// Who may do what. Queries and mutations get their rows from these functions, and don't test the
// user themselves.
import server/backend { User }
import ./state { State }

// The ids of the investigations that the user may see, newest first.
pub fn investigation_ids(db: State, user: User) -> List<Text> {
  db.investigations.all()
    .reversed()
    .keys()
    .filter(id => db.investigations.get(id)?.lead_id == user.id)
}
