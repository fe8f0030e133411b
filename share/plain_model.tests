// A slow, plain model of an investigation, written from NOTES.md. It borrows the app's types, but
// calls none of its code, so a slip there isn't repeated here.
import ./board { Box, Progress, Status, Tally }
import ./logic { Standing }
import ./record { Stance }
import ./tree { Branch }

// A finding, or a withdrawal if it has no stance. `is_weighed` is whether the lead had it in front
// of her when she last ruled on its cause.
pub data Entry {
  cause_id: Text,
  stance: Stance?,
  is_withdrawn: Bool = false,
  is_weighed: Bool = false,
}

// The causes in `disproved` are taken to be ruled out, as in a what-if.
pub data Model {
  branches: List<Branch>,
  entries: List<Entry> = [],
  verdicts: Map<Text, Standing> = Map(),
  disproved: List<Text> = [],
}

// ## What the team does

pub fn Model.attach(edit self, cause_id: Str, stance: Stance) {
  @entries.push(Entry { cause_id, stance })
}

pub fn Model.may_withdraw(self, number: Int) -> Bool {
  @entries.get(number - 1) is some(entry) and entry.stance is not none and not entry.is_withdrawn
}

pub fn Model.withdraw(edit self, number: Int) {
  @entries[number - 1].is_withdrawn = true
  @entries.push(Entry { cause_id: @entries[number - 1].cause_id, stance: none })
}

// The lead had the first `seen` entries in front of her.
pub fn Model.rule(edit self, cause_id: Str, verdict: Standing, seen: Int) {
  @verdicts[cause_id] = verdict
  for i, edit entry in @entries {
    if entry.cause_id == cause_id { entry.is_weighed = i < seen }
  }
}

// ## What they should be shown

pub fn Model.below(self, branch: Branch) -> List<Branch> {
  @branches.filter(other => other.parent == branch.id)
}

pub fn Model.above(self, branch: Branch) -> Branch? {
  @branches.first_where(other => branch.parent == other.id)
}

pub fn Model.is_cause(self, branch: Branch) -> Bool {
  branch.parent is not none and @below(branch).is_empty()
}

pub fn Model.tally(self, branch: Branch) -> Tally {
  if not @is_cause(branch) { return Tally {} }
  entries = @entries.filter(entry => entry.cause_id == branch.id)
  Tally {
    verdict: @verdicts.get(branch.id),
    in_favor: entries.count(entry => entry.stance == :in_favor and not entry.is_withdrawn),
    against: entries.count(entry => entry.stance == :against and not entry.is_withdrawn),
    unseen: entries.count(entry => not entry.is_weighed),
  }
}

pub fn Model.is_marked(self, branch: Branch) -> Bool {
  @tally(branch).verdict is not none and @tally(branch).unseen > 0
}

fn Model.standing(self, branch: Branch) -> Standing {
  standings = @below(branch).map(child => @standing(child))
  if standings.is_empty() {
    return if @disproved.has(branch.id) { :ruled_out } else { @tally(branch).verdict else :open }
  }

  enough = if branch.gate == :needs_all { standings.size } else { 1 }
  if standings.count(it => it == :confirmed) >= enough { return :confirmed }
  if standings.count(it => it != :ruled_out) >= enough { :open } else { :ruled_out }
}

fn Model.is_in_play(self, branch: Branch) -> Bool {
  @standing(branch) != :ruled_out and (@above(branch).map(parent => @is_in_play(parent)) else true)
}

fn Model.status(self, branch: Branch) -> Status {
  match @standing(branch) {
    :ruled_out => :ruled_out
    :confirmed => :confirmed
    :open => if @is_in_play(branch) { :open } else { :moot }
  }
}

pub fn Model.depth(self, branch: Branch) -> Int {
  @above(branch).map(parent => @depth(parent) + 1) else 0
}

pub fn Model.limb(self, branch: Branch) -> List<Branch> {
  [branch] + @below(branch).flat_map(child => @limb(child))
}

fn Model.from_the_top(self) -> List<Branch> {
  @branches.filter(branch => branch.parent is none).flat_map(fault => @limb(fault))
}

pub fn Model.boxes(self) -> List<Box> {
  var firm = copy self
  for branch in @branches {
    if @is_marked(branch) { _ = firm.verdicts.swap_remove(branch.id) }
  }

  @from_the_top().map(branch => Box {
    id: branch.id,
    branch,
    depth: @depth(branch),
    is_cause: @is_cause(branch),
    status: @status(branch),
    is_in_play: @is_in_play(branch),
    is_in_doubt: not @is_cause(branch) and firm.standing(branch) != @standing(branch),
    is_supposed: @disproved.has(branch.id),
    tally: @tally(branch),
  })
}

pub fn Model.progress(self) -> Progress {
  statuses = @branches.filter(branch => @is_cause(branch)).map(branch => @status(branch))
  Progress {
    open: statuses.count(it => it == :open),
    confirmed: statuses.count(it => it == :confirmed),
    ruled_out: statuses.count(it => it == :ruled_out),
    moot: statuses.count(it => it == :moot),
    marked: @branches.count(branch => @is_marked(branch)),
  }
}

pub fn Model.survivors(self) -> List<Text> {
  @branches.filter(branch => @depth(branch) == 1 and @is_in_play(branch)).map(branch => branch.id)
}

// Each open cause's place, its id and the ids of what it would close. It's filled in from the most
// down to the least, so it needs no sort.
pub fn Model.ranking(self) -> List<(Int, Text, List<Text>)> {
  in_play = @from_the_top().filter(branch => @is_in_play(branch))
  closings = in_play.filter(it => @is_cause(it) and @status(it) == :open).map(cause => {
    after = Model { ..self, disproved: @disproved + [cause.id] }
    (copy cause.id, in_play.filter(it => not after.is_in_play(it)).map(it => it.id))
  })

  var ranked = List<(Int, Text, List<Text>)>()
  for size in reverse 0..=in_play.size {
    place = ranked.size + 1
    for (id, closed) in closings {
      if closed.size == size { ranked.push((place, id, closed)) }
    }
  }

  ranked
}
