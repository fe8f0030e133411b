// The first screen, which lists the investigations that someone is part of.
import icons { Icon }
import router
import widgets/relative_time { RelativeTime }
import ../../src/investigations { Summary }
import ./case_layout { standing_on_team }
import ./example
import ./labels
import ./layout { Field, FormDialog, NotesField, Page }
import ./progress_bar { ProgressBar }

view HomeScreen() at "/" in Page {
  live listed = await Server.investigations.list()
  var is_opening = false

  <title>"Investigations"</title>
  <header>
    <h1>"Investigations"</h1>
    <button
      class="ghost"
      on.click={
        id = await example.open()
        router.push("/investigations/{id}")
      }
    >
      "Open an example"
    </button>
    <button class="primary" on.click={@is_opening = true}>
      <Icon name={icons.plus}/>"New investigation"
    </button>
  </header>
  if @listed.is_empty() {
    <div class="empty">
      <Icon name={icons.satellite_dish}/>
      <h2>"No investigations yet"</h2>
      <p>
        "Open one to lead it, or ask a lead to add you to their team. To look around first, open an example."
      </p>
    </div>
  }
  <ul class="cards">
    for investigation in @listed.sorted_by(it => it.is_concluded) {
      <InvestigationCard investigation={investigation}/>
    }
  </ul>
  if @is_opening { <OpeningDialog on.close={@is_opening = false}/> }
}

view InvestigationCard(investigation: Summary) {
  <li class="card stack">
    <hgroup>
      <h2><a href="/investigations/{investigation.id}">{investigation.title}</a></h2>
      <p>
        "{standing_on_team(investigation)} · opened "
        <RelativeTime at={investigation.opened_at} is_past={true}/>
      </p>
    </hgroup>
    if investigation.is_concluded { <div><span class="badge">"Concluded"</span></div> }
    marked = investigation.progress.marked
    if marked > 0 {
      <div>
        <span class="badge attention">
          <Icon name={icons.flag}/>{labels.marked(marked)}
        </span>
      </div>
    }
    <ProgressBar progress={investigation.progress}/>
  </li>
}

view OpeningDialog(on.close) {
  <FormDialog title="New investigation" on.close={on.close()}>
    <form
      on.submit={
        id = await Server.investigations.open(form)
        router.push("/investigations/{id}")
      }
    >
      <Field label="What went wrong?" name="title" required autocomplete="off"/>
      <NotesField label="What was observed" name="notes"/>
      <footer>
        <button type="button" on.click={on.close()}>"Cancel"</button>
        <button class="primary">"Open the investigation"</button>
      </footer>
    </form>
  </FormDialog>
}
