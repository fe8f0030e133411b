// A slow, plain model of an investigation, written from NOTES.md. It borrows the app's types, but
// calls none of its code, so a slip there isn't repeated here.
import ./board { Box, Progress, Relevance, Status, Tally }
import ./logic { Standing }
import ./record { Stance }
import ./texts { Notes, Title }
import ./tree { Branch }

// A finding on one branch, or a withdrawal, which has no stance and is on all of its finding's.
// `number` is what it goes by, which a finding's entries share. `weighed_for` has the causes whose
// last ruling had seen as far as this.
pub data Entry {
  number: Int,
  cause_ids: List<Text>,
  stance: Stance?,
  is_withdrawn: Bool = false,
  weighed_for: List<Text> = [],
}

// The causes in `disproved` are taken to be ruled out, as in a what-if.
pub data Model {
  branches: List<Branch>,
  entries: List<Entry> = [],
  verdicts: Map<Text, Standing> = Map(),
  ruled_as: Map<Text, Text> = Map(),     // each cause's title at its last ruling
  ruled_notes: List<(Text, Text)> = [],  // every ruling's cause, and the notes that it then had
  disproved: List<Text> = [],
}

// ## What the team does

pub fn Model.attach(edit self, cause_id: Str, stance: Stance) {
  @entries.push(Entry { number: @entries.size + 1, cause_ids: [cause_id], stance })
}

pub fn Model.may_withdraw(self, number: Int) -> Bool {
  @entries.any(it => it.number == number and it.stance is not none and not it.is_withdrawn)
}

pub fn Model.branches_with(self, number: Int) -> List<Text> {
  @entries.filter(it => it.number == number).flat_map(it => it.cause_ids)
}

pub fn Model.may_reuse(self, number: Int, cause_id: Str) -> Bool {
  @may_withdraw(number) and not @branches_with(number).has(cause_id)
}

pub fn Model.reuse(edit self, number: Int, cause_id: Str, stance: Stance) {
  @entries.push(Entry { number, cause_ids: [cause_id], stance })
}

pub fn Model.withdraw(edit self, number: Int) {
  for edit entry in @entries {
    if entry.number == number { entry.is_withdrawn = true }
  }

  cause_ids = @branches_with(number)
  @entries.push(Entry { number: @entries.size + 1, cause_ids, stance: none })
}

// The lead had the first `seen` entries in front of her.
pub fn Model.rule(edit self, cause_id: Str, verdict: Standing, seen: Int) {
  @verdicts[cause_id] = verdict
  @ruled_as[cause_id] = @title(cause_id)
  @ruled_notes.push((cause_id, @notes(cause_id)))
  for i, edit entry in @entries {
    entry.weighed_for.retain(id => id != cause_id)
    if i < seen { entry.weighed_for.push(cause_id) }
  }
}

pub fn Model.reword(edit self, id: Str, title: Title) {
  @branches = @branches.map(it => if cause_of(it) == id { Branch { ..it, title } } else { it })
}

pub fn Model.edit_notes(edit self, id: Str, notes: Notes) {
  @branches = @branches.map(it => if cause_of(it) == id { Branch { ..it, notes } } else { it })
}

// The places of a shared cause all have its id here.
pub fn cause_of(branch: Branch) -> Text { branch.place_of else branch.id }

// The box that sharing a cause under `parent` would add.
pub fn new_place(cause: Branch, parent: Branch, id: Str) -> Branch {
  Branch { ..cause, id, parent: parent.id, place_of: cause_of(cause) }
}

// Nothing is under a shared cause, and it doesn't stand twice directly under one explanation.
pub fn Model.shares_properly(self) -> Bool {
  @branches.all(branch => {
    others = @branches.filter(it => it.id != branch.id and cause_of(it) == cause_of(branch))
    others.all(other => @is_cause(branch) and other.parent != branch.parent)
  })
}

// ## What they should be shown

pub fn Model.title(self, id: Str) -> Text {
  copy (@branches.first_where(branch => cause_of(branch) == id) else panic("no branch {id}")).title
}

fn Model.notes(self, id: Str) -> Text {
  copy (@branches.first_where(branch => cause_of(branch) == id) else panic("no branch {id}")).notes
}

// Whether each ruling says that the notes have changed, oldest first.
pub fn Model.notes_have_changed(self) -> List<Bool> {
  @ruled_notes.map(((id, notes)) => notes != @notes(id))
}

pub fn Model.below(self, branch: Branch) -> List<Branch> {
  @branches.filter(other => other.parent == branch.id)
}

pub fn Model.above(self, branch: Branch) -> Branch? {
  @branches.first_where(other => branch.parent == other.id)
}

pub fn Model.is_cause(self, branch: Branch) -> Bool {
  branch.parent is not none and @below(branch).is_empty()
}

pub fn Model.places(self, branch: Branch) -> List<Branch> {
  @from_the_top().filter(it => cause_of(it) == cause_of(branch))
}

// A cause, and each explanation that any of its places is under.
pub fn Model.holders(self, cause: Branch) -> List<Text> {
  @branches.filter(top => @limb(top).any(it => cause_of(it) == cause_of(cause))).map(cause_of)
}

pub fn Model.bearing_on(self, cause: Branch) -> List<Entry> {
  holders = @holders(cause)
  @entries.filter(entry => holders.any(holder => entry.cause_ids.has(holder)))
}

pub fn Model.tally(self, branch: Branch) -> Tally {
  if not @is_cause(branch) { return Tally {} }
  id = cause_of(branch)
  entries = @entries.filter(entry => entry.cause_ids.has(id))
  to_weigh = if @verdicts.has(id) { @bearing_on(branch) } else { entries }
  Tally {
    verdict: @verdicts.get(id),
    in_favor: entries.count(entry => entry.stance == :in_favor and not entry.is_withdrawn),
    against: entries.count(entry => entry.stance == :against and not entry.is_withdrawn),
    unseen: to_weigh.count(entry => not entry.weighed_for.has(id)),
    old_title: if @ruled_as.get(id) == branch.title { none } else { @ruled_as.get(id) },
  }
}

pub fn Model.is_marked(self, branch: Branch) -> Bool {
  @tally(branch).verdict is not none and @tally(branch).unseen > 0
}

fn Model.standing(self, branch: Branch) -> Standing {
  standings = @below(branch).map(child => @standing(child))
  if standings.is_empty() {
    if @disproved.has(cause_of(branch)) { return :ruled_out }
    return if @is_cause(branch) { @verdicts.get(cause_of(branch)) else :open } else { :open }
  }

  enough = if branch.gate == :needs_all { standings.size } else { 1 }
  if standings.count(it => it == :confirmed) >= enough { return :confirmed }
  if standings.count(it => it != :ruled_out) >= enough { :open } else { :ruled_out }
}

fn Model.is_in_play(self, branch: Branch) -> Bool {
  @standing(branch) != :ruled_out and (@above(branch).map(parent => @is_in_play(parent)) else true)
}

fn Model.status(self, branch: Branch) -> Status {
  match @standing(branch) {
    :ruled_out => :ruled_out
    :confirmed => :confirmed
    :open => if @is_in_play(branch) { :open } else { :moot }
  }
}

pub fn Model.depth(self, branch: Branch) -> Int {
  @above(branch).map(parent => @depth(parent) + 1) else 0
}

pub fn Model.limb(self, branch: Branch) -> List<Branch> {
  [branch] + @below(branch).flat_map(child => @limb(child))
}

fn Model.from_the_top(self) -> List<Branch> {
  @branches.filter(branch => branch.parent is none).flat_map(fault => @limb(fault))
}

pub fn Model.boxes(self) -> List<Box> {
  var firm = copy self
  for branch in @branches {
    if @is_marked(branch) { _ = firm.verdicts.swap_remove(cause_of(branch)) }
  }

  @from_the_top().map(branch => Box {
    id: branch.id,
    branch,
    depth: @depth(branch),
    is_cause: @is_cause(branch),
    status: @status(branch),
    is_in_play: @is_in_play(branch),
    is_in_doubt: (not @is_cause(branch) and firm.standing(branch) != @standing(branch))
      or (@status(branch) == :moot and firm.is_in_play(branch)),
    is_supposed: @disproved.has(cause_of(branch)),
    is_shared: @places(branch).size > 1,
    matters_elsewhere: @status(branch) == :moot and @places(branch).any(it => @is_in_play(it)),
    tally: @tally(branch),
  })
}

// What a branch is called where it's listed away from the tree.
pub fn Model.name(self, branch: Branch) -> Text {
  (title, first) = (as_read(branch.title), copy @places(branch)[0])
  namesakes = @from_the_top().filter(it => as_read(it.title) == title and @places(it)[0] == it)
  if namesakes.size == 1 or first.parent is none { return title }
  alike = namesakes.filter(it => @trail(it) == @trail(first))
  number = if alike.size > 1 { " #{1 + (alike.find(first) else never)}" } else { "" }
  "{title}{number} (under {@trail(first)})"
}

fn Model.trail(self, branch: Branch) -> Text {
  parent = @above(branch) else return ""
  if @depth(parent) > 1 {
    "{@trail(parent)} / {as_read(parent.title)}"
  } else {
    as_read(parent.title)
  }
}

// A page doesn't show spare spaces.
fn as_read(title: Str) -> Text { title.split(' ').list().filter(it => it != "").join(" ") }

// Where a link to this branch's cause leads.
pub fn Model.main_place(self, branch: Branch) -> Branch {
  places = @places(branch)
  places.first_where(it => @is_in_play(it)) else places[0]
}

// One box for each cause.
pub fn Model.causes(self) -> List<Branch> {
  @from_the_top().filter(branch => @is_cause(branch) and @main_place(branch) == branch)
}

// `boxes` is what `Model.boxes` gives.
pub fn relevance(boxes: [Box], of: Box) -> Relevance {
  places = boxes.filter(box => cause_of(box.branch) == cause_of(of.branch))
  match (places.count(box => box.is_in_play), places.count(box => box.is_in_doubt)) {
    (0, 0) => :changes_nothing
    (0, _) => :may_matter_again
    else => :matters
  }
}

pub fn Model.progress(self) -> Progress {
  statuses = @causes().map(branch => @status(branch))
  Progress {
    open: statuses.count(it => it == :open),
    confirmed: statuses.count(it => it == :confirmed),
    ruled_out: statuses.count(it => it == :ruled_out),
    moot: statuses.count(it => it == :moot),
    marked: @causes().count(branch => @is_marked(branch)),
  }
}

pub fn Model.survivors(self) -> List<Text> {
  @branches.filter(branch => @depth(branch) == 1 and @is_in_play(branch)).map(branch => branch.id)
}

// Each open cause's place, its id and the ids of what it would close. It's filled in from the most
// down to the least, so it needs no sort.
pub fn Model.ranking(self) -> List<(Int, Text, List<Text>)> {
  in_play = @from_the_top().filter(branch => @is_in_play(branch))
  closings = @causes().filter(it => @status(it) == :open).map(cause => {
    after = Model { ..self, disproved: @disproved + [cause_of(cause)] }
    (cause_of(cause), in_play.filter(it => not after.is_in_play(it)).map(it => it.id))
  })

  var ranked = List<(Int, Text, List<Text>)>()
  for size in reverse 0..=in_play.size {
    place = ranked.size + 1
    for (id, closed) in closings {
      if closed.size == size { ranked.push((place, id, closed)) }
    }
  }

  ranked
}
