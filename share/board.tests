import random
import ./changes
import ./logic { Gate }
import ./plain_model { Model, cause_of }
import ./record { Content, Finding, Stance }
import ./texts { Title }

// An investigation as it's saved, beside the model of it.
data Drawn { model: Model, evidence: List<Evidence> = [], rulings: List<Ruling> = [] }

// Up to 24 boxes, some bushy and some deep, in any order in the list, as moves leave them.
fn drawn_tree(edit rng: random.Rng) -> Model {
  var model = Model { branches: [] }
  (size, reach) = (1 + rng.below(24), 2 + rng.below(12))
  for i in 0..size {
    roomy = model.branches.filter(branch => model.depth(branch) < tree.max_depth)
    parent = if i > 0 { roomy[max(0, roomy.size - 1 - rng.below(reach))].id } else { none }
    gate = Gate.all[rng.below(2)]
    id = "b{rng.below(10)}-{i}"
    model.branches.push(Branch { id, parent, title: Title(id), gate })
  }

  for i in 0..rng.below(12) { share_at_random(edit model, edit rng, "place-{i}") }
  rng.shuffle(edit model.branches)
  model
}

// Now and then the place that it's shared from goes, so that no box has the cause's own id.
fn share_at_random(edit model: Model, edit rng: random.Rng, id: Str) {
  [cause, parent] = [0, 1].map(_ => model.branches[rng.below(model.branches.size)]) else never
  shared = Model { branches: model.branches + [plain_model.new_place(cause, parent, id)] }
  expect (tree.misplaced(shared.branches) is none) == shared.shares_properly()
  if not shared.shares_properly() or model.depth(parent) == tree.max_depth { return }
  model = shared
  if rng.below(4) == 0 { model.branches.retain(it => it != cause) }
}

// Explanations get evidence and rulings too, as they may have while they were causes.
fn drawn_investigation(edit rng: random.Rng) -> Drawn {
  var drawn = Drawn { model: drawn_tree(edit rng) }
  size = drawn.model.branches.size
  for _ in 0..rng.below(5 * size) {
    id = cause_of(drawn.model.branches[rng.below(size)])
    arrived = drawn.evidence.size
    match rng.below(9) {
      0 | 1 => drawn.attach(id, Stance.all[rng.below(2)])
      2 => drawn.withdraw(rng.below(arrived + 1))
      3 => drawn.rule(id, Standing.all[rng.below(3)], arrived)
      4 => drawn.model.reword(id, Title("{id} {rng.below(2)}"))
      5..=7 => drawn.reuse(rng.below(arrived + 1), id, Stance.all[rng.below(2)])
      else => drawn.rule(id, Standing.all[rng.below(3)], rng.below(arrived + 1))
    }
  }

  drawn
}

fn Drawn.attach(edit self, cause_id: Str, stance: Stance) {
  @add_entry(cause_id, :finding(Finding { stance, summary: "A finding" }))
  @model.attach(cause_id, stance)
}

fn Drawn.reuse(edit self, number: Int, cause_id: Str, stance: Stance) {
  if not @model.may_reuse(number, cause_id) { return }
  @add_entry(cause_id, :reuse(number, stance))
  @model.reuse(number, cause_id, stance)
}

fn Drawn.withdraw(edit self, number: Int) {
  if not @model.may_withdraw(number) { return }
  @add_entry(copy @evidence[number - 1].cause_id, :withdrawal(number, "A slip"))
  @model.withdraw(number)
}

fn Drawn.add_entry(edit self, cause_id: Str, take content: Content) {
  number = @evidence.size + 1
  @evidence.push(Evidence { number, cause_id, author_id: "bo", at: Moment.epoch(), content })
}

fn Drawn.rule(edit self, cause_id: Str, verdict: Standing, seen_through: Int) {
  (number, at) = (@rulings.size + 1, Moment.epoch())
  @rulings.push(Ruling {
    number,
    cause_id,
    lead_id: "ann",
    at,
    verdict,
    reason: "Why",
    seen_through,
    made_under: @model.title(cause_id),
  })

  @model.rule(cause_id, verdict, seen_through)
}

// Nothing is sorted before it's compared, so this checks the order of the boxes and of ties too.
pub fn expect_to_match(summed: Board, model: Model) {
  shown = summed.outlook(supposed: model.disproved)
  boxes = model.boxes()
  expect shown.boxes.values() == boxes
  by_cause = shown.by_cause()
  for box in boxes {
    cause_id = cause_of(box.branch)
    expect shown.places(cause_id).map(it => it.branch) == model.places(box.branch)
    expect by_cause.get(cause_id)?.branch == model.main_place(box.branch)
    expect shown.relevance(cause_id) == plain_model.relevance(boxes, box)
  }

  expect shown.progress() == model.progress()
  expect shown.survivors().map(node => node.id) == model.survivors()
  expect summed.tallies.size == model.causes().size

  // The page shows no ranking until something is drawn under the fault.
  if shown.top.is_cause() { return }
  ranked = ranking.rank(shown.top)
  expect ranked.map(it => (ranking.place(ranked, it), it.id, ranking.closed_by(shown.top, it.id)))
    == model.ranking()
  expect ranked.map(it => it.closes) == model.ranking().map(it => it.2.size)
}

test "what's shown of a drawn investigation matches a plain model, with or without a what-if" (
  seed: u32,
) {
  var rng = random.new(seed)
  Drawn { model, evidence, rulings } = drawn_investigation(edit rng)
  summed = sum_up(Tree { branches: model.branches }, evidence, rulings)
  expect_to_match(summed, model)

  disproved = model.causes().filter(_ => rng.below(4) == 0).map(cause_of)
  expect_to_match(summed, Model { ..model, disproved })
}

test "the form to withdraw is told just how many rulings a withdrawal would mark" (seed: u32) {
  var rng = random.new(seed)
  Drawn { model, evidence, rulings } = drawn_investigation(edit rng)
  summed = sum_up(Tree { branches: model.branches }, evidence, rulings)
  for entry in model.entries {
    if not model.may_withdraw(entry.number) { continue }
    var after = copy model
    after.withdraw(entry.number)
    cause_ids = model.branches_with(entry.number)
    expect summed.rulings_in_limbs(cause_ids) == model.causes().count(branch => {
      after.is_marked(branch) and after.tally(branch).unseen > model.tally(branch).unseen
    })
  }
}

test "a move or a ruling is described by each explanation that it decides or reopens" (seed: u32) {
  var rng = random.new(seed)
  Drawn { model, evidence, rulings } = drawn_investigation(edit rng)
  before = sum_up(Tree { branches: model.branches }, evidence, rulings)
  for branch in model.branches {
    parent = model.branches[rng.below(model.branches.size)]
    moved = model.branches.filter(it => it != branch) + [Branch { ..branch, parent: parent.id }]
    if tree.is_tree(moved) and tree.misplaced(moved) is none {
      after = sum_up(Tree { branches: moved }, evidence, rulings)
      expect changes.describe(before.outlook(), after.outlook())
        == in_words(model, Model { ..model, branches: moved })
    }

    if model.is_cause(branch) {
      verdict = Standing.all[rng.below(3)]
      var ruled = copy model
      ruled.rule(cause_of(branch), verdict, evidence.size)
      expect changes.of_ruling(before, cause_of(branch), verdict) == in_words(model, ruled)
    }
  }
}

// A box that's a cause throughout is left out, since only its own ruling changes it.
fn in_words(before: Model, after: Model) -> Text {
  var sentences = List<Text>()
  earlier = Map.of(before.boxes(), box => (box.id, box))
  for box in after.boxes().reversed() {
    was = earlier.get(box.id) else continue
    if was.standing() == box.standing() or (was.is_cause and box.is_cause) { continue }
    (of_fault, of_others) = match box.standing() {
      :ruled_out => ("Nothing survives.", "falls.")
      :confirmed => ("The fault is explained.", "is confirmed.")
      :open => ("The fault is open again.", "is open again.")
    }

    sentences.push(if box.depth == 0 { of_fault } else { "“{box.branch.title}” {of_others}" })
  }

  sentences.join(" ")
}
