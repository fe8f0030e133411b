// The words, icons and badges that every screen uses for the same things.
import icons { Icon }
import ../../share/board { Box, Outlook, Status }
import ../../share/logic { Gate, Standing }
import ../../share/tree { Tree }

pub table status_label(status: Status) -> Str {
  :open      => "Open"
  :confirmed => "Confirmed"
  :ruled_out => "Ruled out"
  :moot      => "No longer matters"
}

pub table verdict_label(verdict: Standing) -> Str {
  :open      => "Kept open"
  :confirmed => "Confirmed"
  :ruled_out => "Ruled out"
}

pub fn entries(count: Int) -> Text { count.with_noun("piece of evidence", "pieces of evidence") }

pub fn marked(count: Int) -> Text {
  "{count.with_noun("ruling needs", "rulings need")} another look"
}

pub table gate_label(gate: Gate) -> Str {
  :needs_one => "Needs just one"
  :needs_all => "Needs all"
}

pub table gate_sign(gate: Gate) -> Str {
  :needs_one => "ONE"
  :needs_all => "ALL"
}

pub fn kind_label(box: Box) -> Str {
  if box.depth == 0 { "Fault" } else if box.is_cause { "Cause" } else { "Explanation" }
}

// The fault happened whatever the rulings say, so its status is put in terms of its explanations.
pub fn box_status(box: Box) -> Str {
  if box.is_supposed { return "If disproved" }
  if box.matters_elsewhere { return "No longer matters here" }
  match (box.depth, box.status) {
    (0, :confirmed) => "Explained"
    (0, :ruled_out) => "Nothing survives"
    (0, _) => "Unexplained"
    else => status_label(box.status)
  }
}

pub view StatusIcon(status: Status) {
  <Icon
    class="status-icon is-{status.name}"
    name={match status {
      :open => icons.circle_dashed
      :confirmed => icons.crosshair
      :ruled_out => icons.circle_x
      :moot => icons.circle_minus
    }}
  />
}

pub view StatusBadge(box: Box) {
  <span class="badge status-badge is-{box.status.name}">
    <StatusIcon status={box.status}/>{box_status(box)}
  </span>
}

pub view SharedBadge(box: Box) {
  if box.is_shared {
    <span class="badge shared"><Icon name={icons.link_2}/>"Shared"</span>
  }
}

// Whether a box is another place of the cause that's selected.
pub fn is_picked_out(box: Box, outlook: Outlook, selected: Text?) -> Bool {
  box.is_shared
    and outlook.boxes.get(selected else "") is some(it)
    and it.branch.is_twin_of(box.branch)
}

// The explanations above a box, from the top down. The fault is only named if there are none.
pub fn place_label(drawn: Tree, box: Box) -> Text {
  above = drawn.path_to(box.id).filter(it => it.parent is not none or box.depth == 1)
  above.map(it => Text(it.title)).join(" / ")
}

// What has to go beside a box's status, if a ruling behind that needs another look.
pub fn warning(box: Box) -> Str? {
  if box.tally.needs_another_look() { return "Another look" }
  if box.is_in_doubt { "In doubt" } else { none }
}

pub view WarningBadge(box: Box) {
  if warning(box) is some(words) {
    <span class="badge attention"><Icon name={icons.flag}/>{words}</span>
  }
}

pub view DoubtNotice(box: Box) {
  if box.is_in_doubt {
    <p class="notice"><Icon name={icons.flag}/>"This rests on a ruling that needs another look."</p>
  }
}

// Goes wherever a ruling or a finding is shown.
pub view OldTitle(title: Text?) {
  if title is some(words) {
    <small class="old-title">"Made under the title “{words}”"</small>
  }
}
