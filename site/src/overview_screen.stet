// What's beside the tree while no branch is selected: what survives, what's waiting for the lead,
// and what to test next.
import icons { Icon }
import ../../share/board { Box, Outlook }
import ../../share/ranking
import ../../src/investigations
import ./branch_tools { AddBranchForm }
import ./labels { StatusIcon }
import ./naming { Names }
import ./progress_bar { ProgressBar }
import ./ranking_section { RankingSection }
import ./what_if
import ./workspace { Workspace }
import ./addresses

view OverviewScreen(id: Text) at "/investigations/{id}" in Workspace {
  live board = await Server.investigations.standing(id)
  live summary = await Server.investigations.summary(id)
  live outlook = @board.outlook(supposed: what_if.supposed(@board))
  live names = Names(@board)
  live may_draw = @summary.allowed.has(:draw)
  live fault = @outlook.fault()

  <header class="stack">
    <h2>{headline(@outlook)}</h2>
    <labels.DoubtNotice box={@fault}/>
  </header>
  if @outlook.top.is_cause() {
    <FirstSteps may_draw={@may_draw}/>
  } else {
    <Survivors id={id} outlook={@outlook}/>
  }
  if @may_draw {
    <AddBranchForm id={id} board={@board} parent={@fault.branch}/>
  }
  <Waiting id={id} outlook={@outlook} names={@names}/>
  if not @outlook.top.is_cause() {
    <RankingSection id={id} outlook={@outlook} names={@names}/>
    <section class="stack">
      <h3>"All the causes"</h3><ProgressBar progress={@outlook.progress()}/>
    </section>
  }
  if not @fault.branch.notes.is_blank() {
    <section class="stack">
      <h3>"What was observed"</h3><p class="prose muted">{@fault.branch.notes}</p>
    </section>
  }
}

pub fn headline(outlook: Outlook) -> Text {
  (drawn, left) = (outlook.top.branches.size, outlook.survivors().size)
  match outlook.top.standing {
    :ruled_out => "No explanation survives"
    :confirmed => "The fault is explained"
    :open if drawn == 0 => "Nothing is drawn yet"
    :open if outlook.top.gate is :needs_all => "Everything that the fault needs is still possible"
    :open => "{left} of {drawn.with_noun("explanation", "explanations")} {if left == 1 { "survives" } else { "survive" }}"
  }
}

view FirstSteps(may_draw: Bool) {
  <p class="muted">
    if may_draw {
      "Begin with the broad explanations. Then select each one, and break it down until its causes are things that someone could test."
    } else {
      "Once the lead has drawn the tree, you'll see its causes here."
    }
  </p>
}

view Survivors(id: Text, outlook: Outlook) {
  if outlook.top.standing is :ruled_out {
    <p class="muted">
      "The fault still happened. So either a ruling is wrong, or the tree is missing a branch."
    </p>
  } else {
    <ul class="links survivors" aria-label="Surviving explanations">
      for node in outlook.survivors() key node.id {
        box = outlook.boxes.get(node.id) else continue
        <li>
          <StatusIcon status={box.status}/>
          <a href={addresses.branch_address(id, box.branch)}>{box.branch.title}</a>
          <labels.SharedBadge box={box}/>
          <labels.WarningBadge box={box}/>
          <small class="muted">
            if box.is_cause or box.status is :confirmed {
              {labels.box_status(box)}
            } else {
              {ranking.open_causes(node).size.with_noun("open cause", "open causes")}
            }
          </small>
        </li>
      }
    </ul>
  }
}

view Waiting(id: Text, outlook: Outlook, names: Names) {
  live causes = outlook.by_cause().values()
  live marked = @causes.filter(box => box.tally.needs_another_look())
  live unruled = @causes.filter(box => box.awaits_first_ruling())

  if @marked.size + @unruled.size > 0 {
    <section class="stack waiting">
      <h3>"Waiting for the lead"</h3>
      <ul class="links">
        for box in @marked + @unruled {
          <li>
            <Icon name={if box.tally.verdict is none { icons.inbox } else { icons.flag }}/>
            <div>
              <a href={addresses.branch_address(id, box.branch)}>
                {names.of(box.branch.cause_id())}
              </a>
              <small>{why_it_waits(box)}</small>
              <labels.OldTitle title={box.tally.old_title}/>
            </div>
          </li>
        }
      </ul>
    </section>
  }
}

fn why_it_waits(box: Box) -> Text {
  entries = labels.entries(box.tally.unseen)
  verdict = box.tally.verdict else return "Has {entries}, and no ruling"
  "Needs another look: {labels.verdict_label(verdict).lower_ascii()} without seeing {entries}"
}
