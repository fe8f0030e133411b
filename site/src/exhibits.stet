// How a piece of evidence is shown.
import icons { Icon }
import locale
import ../../share/record { Stance }
import ../../src/evidence { Exhibit, ShownFile }
import ./labels

pub view StanceBadge(stance: Stance?) {
  match stance {
    some(:in_favor) => <span class="badge stance in-favor"><Icon name={icons.plus}/>"For"</span>
    some(:against) => <span class="badge stance against"><Icon name={icons.minus}/>"Against"</span>
    none => <span class="badge stance"><Icon name={icons.undo_2}/>"Withdrawal"</span>
  }
}

// A form's field `stance`.
pub view StanceChoices(question: Str, autofocus: Bool = false) {
  <fieldset class="choices">
    <legend>{question}</legend>
    <label>
      <input
        type="radio"
        name="stance"
        value="against"
        aria-label="Against"
        required
        autofocus={autofocus}
      />
      <span><b>"Against"</b><small>"It suggests that this didn't happen."</small></span>
    </label>
    <label>
      <input type="radio" name="stance" value="in_favor" aria-label="For" required/>
      <span><b>"For"</b><small>"It suggests that this did happen."</small></span>
    </label>
  </fieldset>
}

// Those of all the branches that a finding is on, beginning with the one that it's shown on.
pub fn cause_ids(exhibit: Exhibit) -> List<Text> { [exhibit.cause_id] + exhibit.other_branch_ids }

pub view OtherBranches(count: Int) {
  if count > 0 {
    <small class="elsewhere">"Also on {count.with_noun("other branch", "other branches")}"</small>
  }
}

pub fn headline(exhibit: Exhibit) -> Text {
  if exhibit.withdraws is some(number) {
    "Withdraws E{number}: {exhibit.summary}"
  } else {
    exhibit.summary
  }
}

// `cause_id` is that of the branch that it's shown with, and `is_new` marks one that the ruling in
// force didn't weigh. The children are its buttons.
pub view ExhibitCard(exhibit: Exhibit, cause_id: Str, is_new: Bool = false, children: view()) {
  <li class="exhibit" class.is-new={is_new} class.is-withdrawn={exhibit.is_withdrawn}>
    <div class="row">
      <span class="number">"E{exhibit.number}"</span>
      <StanceBadge stance={exhibit.stance}/>
      if exhibit.is_withdrawn { <span class="badge">"Withdrawn"</span> }
      if is_new {
        <span class="badge attention end">"New since the ruling"</span>
      }
    </div>
    if exhibit.cause_id != cause_id {
      <p class="broader">"On the broader branch “{exhibit.cause}”"</p>
    }
    <labels.OldTitle title={exhibit.old_title}/>
    <OtherBranches count={exhibit.other_branch_ids.size}/>
    <p class="headline">{headline(exhibit)}</p>
    if not exhibit.details.is_blank() { <p class="prose">{exhibit.details}</p> }
    if not exhibit.link.is_empty() and safe_href(exhibit.link) is some(address) {
      <a class="source" href={address} target="_blank" rel="noreferrer">
        <Icon name={icons.external_link}/><span>{exhibit.link}</span>
      </a>
    }
    if exhibit.file is some(file) { <FileLink file={file} number={exhibit.number}/> }
    <div class="row byline">
      <span>"{exhibit.author} · {locale.date_time(exhibit.at)}"</span>
      children()
    </div>
  </li>
}

view FileLink(file: ShownFile, number: Int) {
  address: Href = "/files/{file.investigation_id}/{number}"

  if file.is_picture {
    <a href={address} target="_blank">
      <img src="/files/{file.investigation_id}/{number}" alt={file.name} loading="lazy"/>
    </a>
  } else {
    <a class="source" href={address} download="">
      <Icon name={icons.download}/><span>{file.name}</span>
    </a>
  }
}
