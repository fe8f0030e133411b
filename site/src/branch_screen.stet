// One branch of the tree, beside the tree itself.
import icons { Icon }
import ../../share/board { Board, Box, Outlook }
import ../../share/ranking
import ../../src/evidence
import ../../src/investigations
import ../../src/rulings
import ./branch_tools { AddBranchForm, BranchMenu, GatePicker }
import ./diagram
import ./evidence_section { EvidenceSection }
import ./labels { StatusBadge, StatusIcon }
import ./ruling_section { RulingSection }
import ./workspace { Workspace }
import ./addresses

// `place` is a box id, which picks one of a shared cause's boxes.
view BranchScreen(
  id: Text,
  cause_id: Text,
  place: Text? = none,
) at "/investigations/{id}/branches/{cause_id}" in Workspace {
  live board = await Server.investigations.standing(id)
  live summary = await Server.investigations.summary(id)
  live exhibits = await Server.evidence.list(id, cause_id)
  live decided = await Server.rulings.list(id, cause_id)
  live outlook = @board.outlook()
  live selected = addresses.box_at(@outlook, cause_id, place)
  live may_draw = @summary.allowed.has(:draw)
  live has_record = not @decided.is_empty() or @exhibits.any(it => it.cause_id == cause_id)

  <nav class="trail" aria-label="Above this branch">
    <a href="/investigations/{id}"><Icon name={icons.arrow_left}/>"Overview"</a>
    for above in @board.tree.path_to(@selected?.id else "") if above.parent is not none {
      <a href={addresses.branch_address(id, above)}>{above.title}</a>
    }
  </nav>
  if @selected is some(box) {
    <BranchHeader
      key={place}
      id={id}
      board={@board}
      outlook={@outlook}
      box={box}
      has_record={@has_record}
      may_draw={@may_draw}
    />
    if box.is_shared {
      <Places id={id} board={@board} outlook={@outlook} box={box}/>
    }
    if box.is_cause {
      <RulingSection
        id={id}
        board={@board}
        cause={box}
        rulings={@decided}
        exhibits={@exhibits}
        may_rule={@summary.allowed.has(:rule)}
      />
    }
    <EvidenceSection
      id={id}
      board={@board}
      box={box}
      exhibits={@exhibits}
      seen_through={if box.is_cause { @decided.first()?.seen_through } else { none }}
      may_attach={@summary.allowed.has(:attach)}
    />
    // The form is the same one before and after a cause gets its first branch, so it keeps the
    // focus.
    if not box.is_cause
        or (@may_draw and not box.is_shared and not box.tally.prevents_branching()) {
      <section class="stack" aria-label="Branches">
        if box.is_cause {
          <h3>"Break it down"</h3>
          <p class="muted">"If this is too broad to test, put narrower causes under it."</p>
        } else {
          <Branches id={id} outlook={@outlook} box={box} may_draw={@may_draw}/>
        }
        if @may_draw {
          <AddBranchForm id={id} board={@board} parent={box.branch}/>
        }
      </section>
    }
  } else {
    <p class="empty">"This branch has been removed from the tree."</p>
  }
}

view BranchHeader(
  id: Text,
  board: Board,
  outlook: Outlook,
  box: Box,
  has_record: Bool,
  may_draw: Bool,
) {
  live relevance = outlook.relevance(box.branch.cause_id())

  <header class="stack">
    <div class="row">
      <span class="eyebrow">{labels.kind_label(box)}</span>
      <StatusBadge box={box}/>
      if box.status is :moot { <labels.WarningBadge box={box}/> }
      if may_draw {
        <BranchMenu id={id} board={board} box={box} has_record={has_record}/>
      }
    </div>
    <h2>{box.branch.title}</h2>
    if not box.branch.notes.is_blank() { <p class="prose">{box.branch.notes}</p> }
    <labels.DoubtNotice box={box}/>
    if box.is_cause and box.standing() is :open and @relevance is :matters {
      closes = ranking.closed_by(outlook.top, box.branch.cause_id()).size
      <p class="muted">
        "Disproving this would close {closes} of the {outlook.top.in_play().size} boxes still in play."
      </p>
    }
    if box.status is :moot {
      <p class="muted">
        match @relevance {
          :matters => "An explanation above this box has fallen, but the cause is still in play elsewhere."
          :may_matter_again => "An explanation above this has fallen, but may come back, so this may matter again."
          :changes_nothing => "An explanation above this has fallen, so settling it would change nothing."
        }
      </p>
    }
  </header>
}

view Places(id: Text, board: Board, outlook: Outlook, box: Box) {
  <section class="stack" aria-label="Places">
    <h3>"Places"</h3>
    <p class="muted">
      "It's one cause in all of these. While it's shared, nothing can go under it."
    </p>
    <ul class="links places">
      for place in outlook.places(box.branch.cause_id()) {
        <li>
          <StatusIcon status={place.status}/>
          <a
            href={addresses.branch_address(id, place.branch)}
            aria-current={if place.id == box.id { "true" }}
            on.click={if place.id == box.id { diagram.show_selected_again() }}
          >
            {labels.place_label(board.tree, place)}
          </a>
          <labels.WarningBadge box={place}/>
          <small class="muted">{labels.box_status(place)}</small>
        </li>
      }
    </ul>
  </section>
}

view Branches(id: Text, outlook: Outlook, box: Box, may_draw: Bool) {
  live below = outlook.boxes.values().filter(other => other.branch.parent == box.id)

  <div class="row">
    <h3>"Branches"</h3>
    if may_draw { <GatePicker id={id} branch={box.branch}/> }
  </div>
  <p class="muted">
    match box.branch.gate {
      :needs_all => "This needs all of its branches, so it falls when any one falls."
      :needs_one => "This needs just one of its branches, so it falls only when all of them do."
    }
  </p>
  <ul class="links">
    for branch in @below {
      <li>
        <StatusIcon status={branch.status}/>
        <a href={addresses.branch_address(id, branch.branch)}>{branch.branch.title}</a>
        <labels.SharedBadge box={branch}/>
        <labels.WarningBadge box={branch}/>
        <small class="muted">{labels.box_status(branch)}</small>
      </li>
    }
  </ul>
}
