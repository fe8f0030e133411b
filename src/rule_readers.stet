// How the rules and the claims read an investigation's rows, with no Viewer. Each `id` is an
// investigation's.
part of state

// The rules may read every team's rows. A claim in main.stet keeps other code from doing this.
fn inside<T: Copy + Owned>(row: Private<T>) -> T {
  copy (row.read(private_rows.read_as(row.owner)) else never)
}

fn State.evidence_in(self, id: Str) -> List<Evidence> {
  claim identical(result, saved_rows(@evidence, id))

  @evidence.all().under(id).values().map(row => inside(row))
}

fn State.rulings_in(self, id: Str) -> List<Ruling> {
  claim identical(result, saved_rows(@rulings, id))

  @rulings.all().under(id).values().map(row => inside(row))
}

// For claims: all that a table holds for an investigation, in the order of its keys.
pub spec fn saved_rows<T: Copy + Owned>(
  rows: store.Table<(Text, Int), Private<T>>,
  id: Str,
) -> [T] {
  opaque
  rows.all().under(id).values().map(row => inside(row))
}

pub spec fn State.has_tree(self, id: Str, drawn: Tree) -> Bool {
  @trees.row(id) is some(row) and identical(inside(row), drawn)
}

fn State.has_cause(self, id: Str, cause_id: Str) -> Bool {
  @trees.get(id) is some(drawn) and inside(drawn).is_cause(cause_id)
}

fn State.has_title(self, id: Str, cause_id: Str, title: Text?) -> Bool {
  @trees.get(id) is some(drawn) and title == inside(drawn).title_of(cause_id)
}

pub fn State.has_notes(self, id: Str, cause_id: Str, notes: Frozen<Text>?) -> Bool {
  @trees.get(id) is some(drawn)
    and inside(drawn).place_for(cause_id) is some(cause)
    and notes is some(it)
    and it.value == cause.notes
}
