// Plays a random investigation on the real server and on the plain model. The rules' proofs would
// hold of a server that refused everything, so this says just which calls have to work.
import calls { ExportCall, Seen }
import random
import extra/viewers/nesting { Move }
import server/scenarios { kill, start }
import ../share/board { expect_to_match }
import ../share/logic { Gate, Standing }
import ../share/plain_model { Model, cause_of, new_place }
import ../share/record { Stance }
import ../share/texts { Notes, Title }
import ../share/tree { Branch, max_depth }
import ./crews { Crew }
import ./drawing
import ./evidence
import ./main { play }
import ./rulings
import ./starting_trees { crew_with_tree }

data Story { team: Crew, model: Model, is_concluded: Bool = false }

test "the server accepts, refuses and shows just what a plain model does" (seed: u32)
    with scenarios {
  set_time_limit(2m)
  play(() => {
    team = crew_with_tree()
    var rng = random.new(seed)
    var story = Story { model: Model { branches: team.tree().branches }, team }
    story.break_down("Power")
    for step in 0..95 {
      story.take_a_step(edit rng, step)
      if rng.below(40) == 0 {
        kill()
        start([])
      }

      expect_to_match(story.team.board(), story.model)
    }

    story.expect_record()
  })
}

// Leaves evidence on an explanation, and uses it and shares a cause under that, which random steps
// alone are slow to do.
fn Story.break_down(edit self, title: Str) {
  cause = @team.branch(title)
  @attach(cause, :against)
  for part in 1..=2 { @add(cause, Title("{title} {part}")) }
  @reuse(1, @team.branch("{title} 1"), :in_favor)
  @share(@team.branch("Bus storm"), cause)
}

const some_notes: List<Notes> = ["", "Only patch 4.2", "only patch 4.2"]

fn Story.take_a_step(edit self, edit rng: random.Rng, step: Int) {
  [branch, other] = [0, 1].map(_ => @model.branches[rng.below(@model.branches.size)]) else never
  arrived = @model.entries.size
  match rng.below(if @is_concluded { 36 } else { 28 }) {
    0 | 1 => @add(branch, Title("Cause {step}"))
    2 => @set_gate(branch, Gate.all[rng.below(2)])
    3 => @move(branch, other)
    4 => @remove(branch)
    5..=7 => @attach(branch, Stance.all[rng.below(2)])
    8 => @withdraw(rng.below(arrived + 2))
    9..=12 => @rule(branch, Standing.all[rng.below(3)], arrived)
    13 => @rule(branch, Standing.all[rng.below(3)], rng.below(arrived + 2))
    14..=16 => @share(branch, other)
    17 => @reword(branch, Title("Reworded {step}"), some_notes[rng.below(some_notes.size)])
    18 => @remove(@a_shared_place(edit rng) else branch)
    19 => @move(@a_shared_place(edit rng) else branch, other)
    20..=23 => @reuse(rng.below(arrived + 2), branch, Stance.all[rng.below(2)])
    24..=26 => @reword(branch, branch.title, some_notes[rng.below(some_notes.size)])
    else => @conclude_or_reopen()
  }
}

fn Story.a_shared_place(self, edit rng: random.Rng) -> Branch? {
  shared = @model.branches.filter(it => @model.places(it).size > 1)
  if shared.is_empty() { none } else { shared[rng.below(shared.size)] }
}

// Sends a call as the lead, and returns whether it worked. A refusal has to be the mutation's own,
// and not a broken rule's.
fn Story.tries<T: Owned>(self, call: ExportCall<T>, is_allowed: Bool) -> Bool {
  status = @team.ann.post_call(call).status()
  expect status == if @is_concluded { 403 } else if is_allowed { 200 } else { 400 }
  status == 200
}

// Each branch's screen is sent just the evidence that it should show.
fn Story.expect_record(self) {
  for branch in @model.branches {
    entries = if @model.is_cause(branch) {
      @model.bearing_on(branch)
    } else {
      @model.entries.filter(entry => entry.cause_ids.has(cause_of(branch)))
    }

    exhibits = @team.cy.send(Server.evidence.list(@team.id, branch.id)).reversed()
    expect exhibits.map(it => (it.number, it.stance, it.is_withdrawn))
      == entries.map(it => (it.number, it.stance, it.is_withdrawn))
    holders = if @model.is_cause(branch) { @model.holders(branch) } else { [cause_of(branch)] }
    for i, exhibit in exhibits {
      here = entries[i].cause_ids.filter(id => holders.has(id))
      expect exhibit.cause_id == if here.has(cause_of(branch)) { cause_of(branch) } else { here[0] }
      if exhibit.stance is none { continue }
      expect exhibit.other_branch_ids
        == @model.branches_with(exhibit.number).filter(id => id != exhibit.cause_id)
    }
  }

  everything = @team.exhibits()
  expect everything.map(it => (it.number, it.cause_id, it.stance))
    == @model.entries.reversed().flat_map(it => it.cause_ids.map(id => (it.number, id, it.stance)))
}

// ## Drawing

fn Story.may_redraw(self, branches: [Branch]) -> Bool {
  redrawn = Model { ..@model, branches }
  stays = branches.all(branch => redrawn.depth(branch) <= max_depth)
  stays and redrawn.shares_properly() and @model.branches.all(branch => {
    id = cause_of(branch)
    has_record = @model.verdicts.has(id) or @model.entries.any(entry => entry.cause_ids.has(id))
    is_held = (@model.tally(branch).verdict else :open) != :open or @model.is_marked(branch)
    if branches.first_where(it => cause_of(it) == id) is some(place) {
      not is_held
        or (redrawn.is_cause(place) and redrawn.bearing_on(place) == @model.bearing_on(branch))
    } else {
      not has_record
    }
  })
}

fn Story.add(edit self, parent: Branch, title: Title) {
  is_allowed = @may_redraw(@model.branches + [Branch { id: "new", parent: parent.id, title }])
  if @tries(Server.drawing.add(@team.id, parent.id, title), is_allowed) {
    @model.branches.push(Branch { id: @team.box_id(title), parent: parent.id, title })
  }
}

fn Story.share(edit self, cause: Branch, parent: Branch) {
  is_allowed =
    @model.is_cause(cause) and @may_redraw(@model.branches + [new_place(cause, parent, "new")])
  if @tries(Server.drawing.share(@team.id, parent.id, cause_of(cause)), is_allowed) {
    id = @team.box_id("{parent.title}/{cause.title}")
    @model.branches.push(new_place(cause, parent, id))
  }
}

fn Story.reword(edit self, branch: Branch, title: Title, notes: Notes) {
  if not @tries(crews.rewording(@team.id, branch, title: title, notes: notes), true) { return }
  @model.reword(cause_of(branch), title)
  @model.edit_notes(cause_of(branch), notes)
  expect @team.rulings().reversed().map(it => it.notes_have_changed) == @model.notes_have_changed()
  if notes != branch.notes {
    newest = copy @team.events()[0].done
    expect newest.quote == branch.notes
    expect newest.deed.ends_with("There were no notes before.") == branch.notes.is_empty()
  }
}

fn Story.set_gate(edit self, branch: Branch, gate: Gate) {
  if @tries(Server.drawing.set_gate(@team.id, branch.id, gate), true) {
    @model.branches = @model.branches.map(it => if cause_of(it) == cause_of(branch) {
      Branch { ..it, gate }
    } else {
      it
    })
  }
}

fn Story.move(edit self, branch: Branch, parent: Branch) {
  moved = @model.branches.filter(it => it != branch) + [Branch { ..branch, parent: parent.id }]
  is_allowed = not @model.limb(branch).has(parent) and @may_redraw(moved)
  to = Move { id: branch.id, parent: parent.id, before: none }
  if @tries(Server.drawing.move(@team.id, to), is_allowed) { @model.branches = moved }
}

fn Story.remove(edit self, branch: Branch) {
  limb = @model.limb(branch).map(it => it.id)
  rest = @model.branches.filter(it => not limb.has(it.id))
  is_allowed = branch.parent is not none and @may_redraw(rest)
  staying = @model.limb(branch).map(cause_of).filter(id => rest.any(it => cause_of(it) == id))
  call = Server.drawing.remove(@team.id, branch.id, Seen.of(limb), Seen.of(Set.of(staying)))
  if @tries(call, is_allowed) { @model.branches = rest }
}

// ## Evidence, rulings and the conclusion

fn Story.attach(edit self, branch: Branch, stance: Stance) {
  if @tries(@team.attaching(branch.title, stance), @model.is_cause(branch)) {
    @model.attach(cause_of(branch), stance)
  }
}

fn Story.reuse(edit self, number: Int, branch: Branch, stance: Stance) {
  is_allowed = @model.is_cause(branch) and @model.may_reuse(number, cause_of(branch))
  call = Server.evidence.reuse(@team.id, number, branch.id, Seen.of(Text(branch.title)), stance)
  if @tries(call, is_allowed) { @model.reuse(number, cause_of(branch), stance) }
}

fn Story.withdraw(edit self, number: Int) {
  if @tries(@team.withdrawal(number), @model.may_withdraw(number)) { @model.withdraw(number) }
}

fn Story.rule(edit self, branch: Branch, verdict: Standing, seen: Int) {
  question = @team.question(branch.title)
  call = Server.rulings.rule(@team.id, branch.id, question, seen, verdict, "The data says so")
  if @tries(call, @model.is_cause(branch) and seen <= @model.entries.size) {
    @model.rule(cause_of(branch), verdict, seen)
  }
}

fn Story.conclude_or_reopen(edit self) {
  summary = @team.summary()
  expect summary.is_concluded == @is_concluded and summary.progress == @model.progress()
  if @is_concluded {
    @team.ann.send(@team.reopening())
    @is_concluded = false
  } else {
    is_allowed = not @model.branches.any(branch => @model.is_marked(branch))
    @is_concluded = @tries(@team.concluding(), is_allowed)
  }
}
