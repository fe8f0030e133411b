// What goes around the screens of one investigation: its title, and the links between them.
import icons { Icon }
import router
import ../../src/investigations
import ./layout { Shell }

pub view Case(id: Text, children: view()) at "/investigations/{id}" in Shell {
  live summary = await Server.investigations.summary(id)
  live section = router.segments().get(2) else ""

  <title>{@summary.title}</title>
  <div class="case">
    <header>
      <hgroup>
        <h1>{@summary.title}</h1>
        <p class="muted">
          if @summary.is_concluded { <span class="badge">"Concluded"</span> " " }
          {standing_on_team(@summary)}
        </p>
      </hgroup>
      <nav aria-label="This investigation">
        <a href="/investigations/{id}" aria-current={if @section is "" | "branches" { "page" }}>
          <Icon name={icons.network}/>"Tree"
        </a>
        for (path, label, icon) in [
          ("evidence", "Evidence", icons.paperclip),
          ("history", "History", icons.history),
          ("report", "Report", icons.file_text),
          ("team", "Team", icons.users),
        ]
            key path {
          <a href="/investigations/{id}/{path}" aria-current={if @section == path { "page" }}>
            <Icon name={icon}/>{label}
          </a>
        }
      </nav>
    </header>
    children()
  </div>
}

pub fn standing_on_team(summary: investigations.Summary) -> Text {
  match summary.role {
    :lead => "You lead this investigation"
    :engineer => "Led by {summary.lead} · you're an engineer"
    :observer => "Led by {summary.lead} · you're an observer"
  }
}
