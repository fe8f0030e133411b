// These tests break each rule in rules.stet on purpose. The mutations never do, so nothing else
// would notice if a rule were weakened or removed.
import ../share/logic { Standing }
import ../share/record { Content, Finding }
import ../share/texts { Notes }

// Ann leads the investigation "reset", where Bo is an engineer and Cy is an observer. Bo has
// attached evidence to the cause "power".
fn sample() -> State {
  var db = State {}
  set_lead(edit db, "reset", "ann")
  db.seats.put(("reset", "bo"), :engineer)
  db.seats.put(("reset", "cy"), :observer)
  draw(edit db, [("power", "top"), ("overrun", "top"), ("storm", "overrun")])
  attach(edit db, 1, "power", "bo")
  db
}

const a_finding = Content.finding(Finding { stance: :against, summary: "28 V" })

fn attach(
  edit db: State,
  number: Int,
  cause_id: Str,
  author_id: Str,
  content: Content = a_finding,
  made_under: Text? = "A branch",
) {
  entry = Evidence { number, cause_id, author_id, at: Moment.epoch(), content, made_under }
  db.evidence.put(("reset", number), Private("reset", entry))
}

// Replaces the tree with these branches, each of which is an id and its parent's.
fn draw(edit db: State, links: [(Str, Str)]) {
  below = links.map(((id, parent)) => Branch { id, parent: Text(parent), title: "A branch" })
  fault = Branch { id: "top", parent: none, title: "Reset" }
  db.trees.put("reset", Private("reset", Tree { branches: [fault] + below }))
}

fn set_lead(edit db: State, id: Str, lead_id: Str) {
  db.investigations.put(id, Investigation { lead_id, opened_at: Moment.epoch() })
  db.seats.put((id, lead_id), :engineer)
}

// The first rule that `user_id` would break by this edit. It's noted in the history for them, as a
// mutation would do, unless it edits that itself.
fn broken_rule(
  user_id: Str,
  role: Int = 0,
  before: State = sample(),
  noted_in: [Str] = ["reset", "stall"],
  make_edit: fn(edit State),
) -> Text? {
  var after = copy before, tx = saved_state.fake_tx(user_id, Moment.epoch(), role)
  make_edit(edit after)
  if after.history.all_changes(before.history, (_, _, _) => false) {
    for id in noted_in {
      after.history.put((id, after.history.count_under(id) + 1), event(id, user_id, "edited"))
    }
  }

  saved_state.run_rules(before, after, edit tx)
  tx.broken_rule.map(broken => "{broken}")
}

// Whether the rules let `user_id` make this edit.
fn is_allowed(
  user_id: Str,
  role: Int = 0,
  before: State = sample(),
  make_edit: fn(edit State),
) -> Bool {
  broken_rule(user_id, role: role, before: before, make_edit) is none
}

test "only staff can set someone else's name" {
  expect is_allowed("ann", db => db.names.put("ann", "Ann"))
  expect not is_allowed("bo", db => db.names.put("ann", "Ann"))
  expect is_allowed("bo", role: Role.staff.rank(), db => db.names.put("ann", "Ann"))
}

test "only staff can say that someone has left" {
  expect not is_allowed("bo", db => db.departed.put("ann", Moment.epoch()))
  expect is_allowed("bo", role: Role.staff.rank(), db => db.departed.put("ann", Moment.epoch()))
}

test "nobody takes the lead from a lead who's still here" {
  expect is_allowed("ann", db => set_lead(edit db, "reset", "bo"))
  expect not is_allowed("bo", db => set_lead(edit db, "reset", "bo"))
  expect is_allowed("bo", db => set_lead(edit db, "stall", "bo"))
  expect not is_allowed("bo", db => set_lead(edit db, "stall", "ann"))

  var leaderless = sample()
  leaderless.departed.put("ann", Moment.epoch())
  expect is_allowed("bo", before: leaderless, db => set_lead(edit db, "reset", "bo"))
  expect not is_allowed(
    "cy",
    before: leaderless,
    db => set_lead(edit db, "reset", each("bo", "cy")),
  )
}

test "only the lead chooses the team, though anyone may leave" {
  expect is_allowed("ann", db => db.seats.put(("reset", "di"), :engineer))
  expect not is_allowed(each("bo", "di"), db => db.seats.put(("reset", "di"), :engineer))
  expect not is_allowed("cy", db => db.seats.put(("reset", "cy"), :engineer))
  expect not is_allowed("bo", db => db.seats.remove(("reset", "cy")))
  expect is_allowed("cy", db => db.seats.remove(("reset", "cy")))
}

test "the lead is on the team" {
  expect not is_allowed("ann", db => db.seats.remove(("reset", "ann")))
  expect not is_allowed("ann", db => db.seats.put(("reset", "ann"), :observer))
  unseated = Investigation { lead_id: each("cy", "di"), opened_at: Moment.epoch() }
  expect not is_allowed("ann", db => db.investigations.put("reset", unseated))
}

test "only the lead draws the tree" {
  expect is_allowed("ann", db => draw(edit db, [("power", "top")]))
  expect not is_allowed(each("bo", "cy", "di"), db => draw(edit db, [("power", "top")]))
  expect not is_allowed("ann", db => db.trees.remove("reset"))
}

test "only the lead and engineers attach evidence, in their own names" {
  author = each("ann", "bo", "cy", "di")
  expect is_allowed(author, db => attach(edit db, 2, "storm", author)) == (author is "ann" | "bo")
  expect not is_allowed("ann", db => attach(edit db, 2, "storm", "bo"))
}

test "evidence goes on a cause, and only its author withdraws it" {
  expect not is_allowed("bo", db => attach(edit db, 2, each("top", "overrun", "gone"), "bo"))
  withdrawal = Content.withdrawal(1, "Wrong day")
  expect is_allowed("bo", db => attach(edit db, 2, "power", "bo", content: withdrawal))
  expect not is_allowed("bo", db => attach(edit db, 2, "storm", "bo", content: withdrawal))
  expect not is_allowed("ann", db => attach(edit db, 2, "power", "ann", content: withdrawal))

  var withdrawn = sample()
  attach(edit withdrawn, 2, "power", "bo", content: withdrawal)
  undoing = Content.withdrawal(2, "Right day")
  expect not is_allowed(
    "bo",
    before: withdrawn,
    db => attach(edit db, 3, "power", "bo", content: undoing),
  )
}

const a_use = Content.reuse(1, :in_favor)

test "only its author uses a finding, on a cause, and the use isn't used or withdrawn alone" {
  refusal = "evidence goes on a cause, and only its author withdraws it or uses it again"
  expect is_allowed("bo", db => attach(edit db, 2, "storm", "bo", content: a_use))
  expect broken_rule("ann", db => attach(edit db, 2, "storm", "ann", content: a_use)) == refusal
  expect not is_allowed("ann", db => attach(edit db, 2, "storm", "bo", content: a_use))
  explanation = each("top", "overrun", "gone")
  expect broken_rule("bo", db => attach(edit db, 2, explanation, "bo", content: a_use)) == refusal

  var used = sample()
  attach(edit used, 2, "storm", "bo", content: a_use)
  content = each(Content.reuse(2, :against), :reuse(9, :against), :withdrawal(2, "Wrong cause"))
  expect broken_rule("bo", before: used, db => attach(edit db, 3, "storm", "bo", content: content))
    == refusal
}

test "a finding isn't used once it's withdrawn, or on a branch that has it" {
  (cause_id, content) =
    each(("power", a_finding), ("storm", a_use), ("power", Content.withdrawal(1, "Wrong day")))
  var earlier = sample()
  attach(edit earlier, 2, cause_id, "bo", content: content)
  target = each("power", "storm")
  broken =
    broken_rule("bo", before: earlier, db => attach(edit db, 3, target, "bo", content: a_use))
  expect if content == a_finding and target == "storm" {
    broken is none
  } else {
    broken == "a finding isn't used once it's withdrawn, or on a branch that has it"
  }
}

test "evidence is never changed or erased" {
  expect broken_rule("bo", db => attach(edit db, 1, "storm", "bo"))
    == "evidence is never changed or erased"
  expect not is_allowed("bo", db => db.evidence.remove(("reset", 1)))
}

fn add_file(edit db: State, number: Int, contents: Str, owner: Str = "reset") {
  saved = SavedFile {
    file: attachments.fake_file(contents),
    name: "bus.log",
    media_type: "text/plain",
  }

  db.files.put(("reset", number), Private(owner, saved))
}

test "a file only arrives with its evidence, and then stays" {
  owner = each("reset", "stall")
  expect is_allowed("bo", db => {
    attach(edit db, 2, "power", "bo")
    add_file(edit db, 2, "28 V", owner: owner)
  }) == (owner == "reset")

  refusal = "a file only arrives with its evidence, and then stays"
  expect broken_rule("bo", db => add_file(edit db, each(1, 2), "28 V")) == refusal
  var filed = sample()
  add_file(edit filed, 1, "28 V")
  expect broken_rule("bo", before: filed, db => add_file(edit db, 1, "24 V")) == refusal
  expect broken_rule("bo", before: filed, db => db.files.remove(("reset", 1))) == refusal
}

fn rule(
  edit db: State,
  cause_id: Str,
  lead_id: Str = "ann",
  verdict: Standing = :ruled_out,
  seen_through: Int = 1,
  number: Int = 1,
  made_under: Text? = "A branch",
  notes: Text? = "",
) {
  ruling = Ruling {
    number,
    cause_id,
    lead_id,
    at: Moment.epoch(),
    verdict,
    reason: "Why",
    seen_through,
    made_under,
    notes: notes.map(it => Frozen.of(it)),
  }

  db.rulings.put(("reset", number), Private("reset", ruling))
}

test "only the lead makes rulings, and only on causes" {
  ruler = each("ann", "bo", "cy", "di")
  expect is_allowed(ruler, db => rule(edit db, "power", lead_id: ruler)) == (ruler == "ann")
  expect not is_allowed("bo", db => rule(edit db, "power"))
  expect not is_allowed("ann", db => rule(edit db, "power", lead_id: "bo"))
  expect not is_allowed("ann", db => rule(edit db, each("top", "overrun", "gone")))
}

test "a ruling is never changed or erased" {
  var ruled = sample()
  rule(edit ruled, "power", seen_through: 0)
  expect not is_allowed("ann", before: ruled, db => rule(edit db, "power", seen_through: 1))
  expect not is_allowed("ann", before: ruled, db => db.rulings.remove(("reset", 1)))
}

test "no ruling has seen evidence that comes after it" {
  refusal = "no ruling has seen evidence that comes after it"
  expect broken_rule("ann", db => rule(edit db, "power", seen_through: 2)) == refusal
  expect broken_rule("bo", db => attach(edit db, 0, "power", "bo")) == refusal
}

test "evidence and rulings are saved with their branch's title" {
  refusal = "evidence and rulings are saved with their branch's title"
  title = each(none, some(Text("Reset")))
  expect broken_rule("bo", db => attach(edit db, 2, "power", "bo", made_under: title)) == refusal
  expect broken_rule("ann", db => rule(edit db, "power", made_under: title)) == refusal
}

test "a ruling is saved with its cause's notes" {
  notes = each(none, some(Text("Only on battery")))
  expect broken_rule("ann", db => rule(edit db, "power", notes: notes))
    == "a ruling is saved with its cause's notes"
}

fn set_notes(edit db: State, id: Str, notes: Notes) {
  drawn = inside(db.trees.get("reset") else never)
  branches = drawn.branches.map(it => if it.id == id { Branch { ..it, notes } } else { it })
  db.trees.put("reset", Private("reset", Tree { branches }))
}

test "the history quotes any notes that are replaced" {
  id = each("top", "power")
  var noted = sample()
  set_notes(edit noted, id, "At 03:10")
  (branch_id, quote) = (each("top", "power"), each("At 03:10", "At 03", ""))
  broken = broken_rule("ann", before: noted, db => {
    set_notes(edit db, id, "")
    entry = Event { ..inside(event("reset", "ann", "edited")), branch_id: Text(branch_id), quote }
    db.history.put(("reset", 1), Private("reset", entry))
  })

  expect if branch_id == id and quote == "At 03:10" {
    broken is none
  } else {
    broken == "the history quotes any notes that are replaced"
  }
}

test "redrawing hides no evidence, ruling or mark" {
  expect not is_allowed("ann", db => draw(edit db, [("overrun", "top")]))

  var ruled = sample()
  rule(edit ruled, "storm", verdict: :open)
  expect not is_allowed("ann", before: ruled, db => draw(edit db, [("power", "top")]))

  (verdict, seen_through) = (each(Standing.open, Standing.ruled_out), each(0, 1))
  rule(edit ruled, "power", verdict: verdict, seen_through: seen_through)
  expect is_allowed("ann", before: ruled, db => draw(edit db, [
    ("power", "top"), ("short", "power"),
  ])) == (verdict == :open and seen_through == 1)
}

test "redrawing doesn't change which evidence bears on a decided or marked cause" {
  (inside_power, outside_power): (List<(Str, Str)>, List<(Str, Str)>) =
    ([("power", "top"), ("cell", "power")], [("power", "top"), ("cell", "top")])
  moves_out = each(true, false)
  (was, now) = if moves_out { (inside_power, outside_power) } else { (outside_power, inside_power) }
  (verdict, seen_through) = (each(Standing.all), each(0, 1))
  var ruled = sample()
  draw(edit ruled, was)
  rule(edit ruled, "cell", verdict: verdict, seen_through: seen_through)
  is_marked = moves_out and seen_through == 0
  expect is_allowed("ann", before: ruled, db => draw(edit db, now))
    == (verdict == :open and not is_marked)
}

// Gives the cause `of` another place, whose id is "again".
fn share(edit db: State, of: Text, parent: Text) {
  place = Branch { id: "again", parent, title: "A branch", place_of: of }
  branches = inside(db.trees.get("reset") else never).branches + [place]
  db.trees.put("reset", Private("reset", Tree { branches }))
}

test "a cause with a record keeps one of its places, whichever that is" {
  var shared = sample()
  share(edit shared, "power", "overrun")
  rule(edit shared, "power")
  others: List<(Str, Str)> = [("overrun", "top"), ("storm", "overrun")]
  expect is_allowed("ann", before: shared, db => draw(edit db, others + [("power", "top")]))
  expect is_allowed("ann", before: shared, db => {
    draw(edit db, others)
    share(edit db, "power", "overrun")
  })

  expect not is_allowed("ann", before: shared, db => draw(edit db, others))
}

test "a shared cause's record is under its own id, and not a place's" {
  var shared = sample()
  share(edit shared, "power", "overrun")
  id = each("power", "again")
  expect is_allowed("bo", before: shared, db => attach(edit db, 2, id, "bo")) == (id == "power")
  expect is_allowed("ann", before: shared, db => rule(edit db, id)) == (id == "power")
}

test "adding or removing a place doesn't change which evidence bears on a decided or marked cause" {
  links: List<(Str, Str)> = [("power", "top"), ("fuse", "power"), ("cell", "top")]
  (verdict, seen_through) = (each(Standing.all), each(0, 1))
  var ruled = sample()
  draw(edit ruled, links)
  rule(edit ruled, "cell", verdict: verdict, seen_through: seen_through)
  expect is_allowed("ann", before: ruled, db => share(edit db, "cell", "power"))
    == (verdict == :open)

  share(edit ruled, "cell", "power")
  expect is_allowed("ann", before: ruled, db => conclude(edit db)) == (seen_through == 1)
  expect is_allowed("ann", before: ruled, db => draw(edit db, links))
    == (verdict == :open and seen_through == 1)
}

fn event(id: Str, person_id: Str, deed: Str) -> Private<Event> {
  at = Moment.epoch()
  Private(id, Event { person_id, at, topic: :team, deed, branch_id: none, quote: "", effect: "" })
}

fn note(edit db: State, person_id: Str, deed: Str) {
  db.history.put(("reset", 1), event("reset", person_id, deed))
}

test "each change is noted in the history of its own investigation" {
  expect broken_rule("ann", noted_in: ["stall"], db => match each(0..6) {
    0 => set_lead(edit db, "reset", "bo")
    1 => db.seats.remove(("reset", "cy"))
    2 => draw(edit db, [("power", "top")])
    3 => attach(edit db, 2, "power", "ann")
    4 => rule(edit db, "power")
    else => conclude(edit db)
  }) == "each change is noted in the history"
}

test "the history names whoever made a change, and is never changed or erased" {
  expect is_allowed("bo", db => note(edit db, "bo", "left"))
  expect not is_allowed("bo", db => note(edit db, "ann", "left"))

  var noted = sample()
  note(edit noted, "ann", "left")
  expect not is_allowed("ann", before: noted, db => note(edit db, "ann", "stayed"))
  expect not is_allowed("ann", before: noted, db => db.history.remove(("reset", 1)))
}

fn conclude(edit db: State) {
  db.conclusions.put("reset", Private("reset", Conclusion {
    lead_id: "ann",
    at: Moment.epoch(),
    text: "Power",
  }))
}

test "only the lead concludes or reopens, and a concluded investigation doesn't change" {
  expect is_allowed("ann", db => conclude(edit db))
    and not is_allowed("bo", db => conclude(edit db))

  var concluded = sample()
  conclude(edit concluded)
  expect not is_allowed("bo", before: concluded, db => db.conclusions.remove("reset"))
  expect not is_allowed("bo", before: concluded, db => attach(edit db, 2, "storm", "bo"))
  expect not is_allowed("ann", before: concluded, db => rule(edit db, "power"))
  expect not is_allowed("ann", before: concluded, db => draw(edit db, [("power", "top")]))
}

test "nobody concludes while a ruling is marked" {
  var marked = sample()
  rule(edit marked, "power", verdict: each(Standing.open, :ruled_out, :confirmed), seen_through: 0)
  refusal = "nobody concludes while a ruling is marked"
  expect broken_rule("ann", before: marked, db => conclude(edit db)) == refusal

  // Only the ruling in force counts.
  rule(edit marked, "power", number: 2)
  expect is_allowed("ann", before: marked, db => conclude(edit db))
  expect broken_rule("ann", before: marked, db => {
    attach(edit db, 2, "power", "ann")
    conclude(edit db)
  }) == refusal
}

test "evidence on an explanation marks a ruling under it, for concluding and for breaking down" {
  links: List<(Str, Str)> = [("power", "top"), ("battery", "power"), ("cell", "battery")]
  var ruled = sample()
  draw(edit ruled, links)
  seen_through = each(0, 1)
  rule(edit ruled, "cell", verdict: :open, seen_through: seen_through)
  expect is_allowed("ann", before: ruled, db => conclude(edit db)) == (seen_through == 1)
  expect is_allowed("ann", before: ruled, db => draw(edit db, links + [("anode", "cell")]))
    == (seen_through == 1)
}

const misnumbered = "evidence, rulings and the history are numbered from 1, by their keys"

test "evidence, rulings and the history are numbered from 1, by their keys" {
  expect broken_rule("bo", db => attach(edit db, 3, "power", "bo")) == misnumbered

  var full = sample()
  attach(edit full, 2, "power", "bo")
  rule(edit full, "power")
  note(edit full, "ann", "left")
  (entry, ruling) = (
    inside(full.evidence.get(("reset", 2)) else never),
    inside(full.rulings.get(("reset", 1)) else never),
  )
  noted = full.history.get(("reset", 1)) else never
  expect broken_rule("bo", db => db.evidence.put(("reset", 2), Private("reset", Evidence {
    ..entry,
    number: 3,
  }))) == misnumbered

  (key, number) = each((0, 0), (2, 1), (3, 3))
  expect broken_rule(
    "ann",
    before: full,
    db => db.rulings.put(("reset", key), Private("reset", Ruling { ..ruling, number })),
  ) == misnumbered
  expect broken_rule("ann", before: full, db => db.history.put(("reset", each(0, 3)), noted))
    == misnumbered
}

test "the record stays small enough to read, though evidence can always be withdrawn" {
  refusal = "the record stays small enough to read"
  var full = sample()
  for number in 2..record.max_evidence { attach(edit full, number, "power", "bo") }
  for number in 1..record.max_rulings { rule(edit full, "power", number: number) }
  expect is_allowed("bo", before: full, db => attach(edit db, record.max_evidence, "power", "bo"))
  expect is_allowed("ann", before: full, db => rule(edit db, "power", number: record.max_rulings))

  attach(edit full, record.max_evidence, "power", "bo")
  rule(edit full, "power", number: record.max_rulings)
  (next, withdrawal) = (record.max_evidence + 1, Content.withdrawal(1, "Wrong day"))
  expect broken_rule("bo", before: full, db => attach(edit db, next, "power", "bo")) == refusal
  expect broken_rule("bo", before: full, db => attach(edit db, next, "storm", "bo", content: a_use))
    == refusal
  expect is_allowed(
    "bo",
    before: full,
    db => attach(edit db, next, "power", "bo", content: withdrawal),
  )
  expect broken_rule(
    "ann",
    before: full,
    db => rule(edit db, "power", number: record.max_rulings + 1),
  ) == refusal
}

test "a private row belongs to its investigation" {
  var full = sample()
  attach(edit full, 2, "power", "ann")
  rule(edit full, "storm")
  note(edit full, "ann", "left")
  conclude(edit full)
  expect broken_rule("ann", db => match each("tree", "evidence", "ruling", "event", "conclusion") {
    "tree" => db.trees.put("reset", misfiled(full.trees.get("reset")))
    "evidence" => db.evidence.put(("reset", 2), misfiled(full.evidence.get(("reset", 2))))
    "ruling" => db.rulings.put(("reset", 1), misfiled(full.rulings.get(("reset", 1))))
    "event" => db.history.put(("reset", 1), misfiled(full.history.get(("reset", 1))))
    else => db.conclusions.put("reset", misfiled(full.conclusions.get("reset")))
  }) == "a private row belongs to its investigation"
}

fn misfiled<T: Copy + Owned>(row: Private<T>?) -> Private<T> {
  Private("stall", inside(row else never))
}
