// The form in which the lead rules on a cause, with the evidence in front of her.
import calls { Seen }
import icons { Icon }
import ../../share/board { Board, Box }
import ../../share/changes
import ../../share/logic { Standing }
import ../../src/evidence { Exhibit }
import ../../src/rulings { Question }
import ./exhibits { ExhibitCard }
import ./labels
import ./layout { FormDialog, NotesField }

table choice_label(verdict: Standing) -> Str {
  :ruled_out => "Rule it out"
  :open      => "Keep it open"
  :confirmed => "Confirm it"
}

// `weighed` is how far the ruling that she's replacing had seen.
pub view RulingDialog(
  id: Text,
  board: Board,
  cause: Box,
  exhibits: List<Exhibit>,
  question: Seen<Question>,
  weighed: Int?,
  on.close,
) {
  // Evidence that arrives while she's writing would be easy to miss. So it's held back, and only
  // counts as seen once she has asked for it.
  var seen_through = exhibits.first()?.arrival else 0
  live shown = exhibits.filter(exhibit => exhibit.arrival <= @seen_through)
  live held_back = exhibits.size - @shown.size

  <FormDialog title="Ruling on “{cause.branch.title}”" on.close={on.close()}>
    <form
      key={cause.branch.cause_id()}
      on.submit={
        await Server.rulings.rule(id, cause.branch.cause_id(), question, @seen_through, form)
        on.close()
      }
    >
      if @shown.is_empty() {
        <p class="muted">"You're ruling without any evidence."</p>
      } else {
        // The focus starts here, so that a long list isn't scrolled past before she has seen it.
        <ul
          id="ruled-on"
          class="exhibits"
          tabindex="-1"
          autofocus
          aria-label="The evidence that you're ruling on"
        >
          for exhibit in @shown {
            <ExhibitCard
              exhibit={exhibit}
              cause_id={cause.branch.cause_id()}
              is_new={weighed is some(seen) and exhibit.arrival > seen}
            />
          }
        </ul>
      }
      <fieldset class="choices stacked">
        <legend>"Your ruling"</legend>
        for verdict in [Standing.ruled_out, :open, :confirmed] key verdict {
          <label>
            <input
              type="radio"
              name="verdict"
              value={verdict.name}
              aria-label={choice_label(verdict)}
              required
            />
            <span>
              <b>{choice_label(verdict)}</b>
              <small>{effect(board, cause.branch.cause_id(), verdict)}</small>
            </span>
          </label>
        }
      </fieldset>
      <NotesField label="Why?" name="reason" required/>
      if @held_back > 0 {
        <p class="notice" role="status">
          <Icon name={icons.flag}/>
          <span>
            "{labels.entries(@held_back)} came in while you were writing. Unless you look, this ruling will be marked for another look."
          </span>
          <button
            type="button"
            class="small"
            on.click={
              @seen_through = exhibits.first()?.arrival else 0
              Window.scroll_to("ruled-on")
            }
          >
            "Show me"
          </button>
        </p>
      }
      <footer>
        <button type="button" on.click={on.close()}>"Cancel"</button>
        <button class="primary">"Save the ruling"</button>
      </footer>
    </form>
  </FormDialog>
}

fn effect(board: Board, cause_id: Str, verdict: Standing) -> Text {
  described = changes.of_ruling(board, cause_id, verdict)
  if described.is_empty() { "No explanation changes." } else { described }
}
