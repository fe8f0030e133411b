// What goes around the screens of one investigation: its title, and the links between them.
import icons { Icon }
import router
import widgets/shortcuts
import ../../src/investigations
import ./commands
import ./layout { Shell }

pub view Case(id: Text, children: view()) at "/investigations/{id}" in Shell {
  live summary = await Server.investigations.summary(id)
  live board = await Server.investigations.standing(id)
  live section = router.segments().get(2) else ""
  var listener = shortcuts.Listener()
  var is_searching = false

  <title>{@summary.title}</title>
  <div
    class="case"
    on.keydown={
      go = @listener.press(event, commands.with_keys()) else return
      if go is :search { @is_searching = true } else { commands.follow(id, @board, go) }
    }
  >
    <header>
      <a
        class="button ghost icon wide-only back"
        href="/"
        aria-label="All investigations"
        data-tip="All investigations"
      >
        <Icon name={icons.arrow_left}/>
      </a>
      <hgroup>
        <h1>{@summary.title}</h1>
        <p class="muted">
          if @summary.is_concluded { <span class="badge">"Concluded"</span> " " }
          {standing_on_team(@summary)}
        </p>
      </hgroup>
      <nav aria-label="This investigation">
        <SectionLink href="/investigations/{id}" is_current={@section is "" | "branches"}>
          <Icon name={icons.network}/>"Tree"
        </SectionLink>
        <SectionLink href="/investigations/{id}/evidence" is_current={@section == "evidence"}>
          <Icon name={icons.paperclip}/>"Evidence"
        </SectionLink>
        <SectionLink href="/investigations/{id}/history" is_current={@section == "history"}>
          <Icon name={icons.history}/>"History"
        </SectionLink>
        <SectionLink href="/investigations/{id}/report" is_current={@section == "report"}>
          <Icon name={icons.file_text}/>"Report"
        </SectionLink>
        <SectionLink href="/investigations/{id}/team" is_current={@section == "team"}>
          <Icon name={icons.users}/>"Team"
        </SectionLink>
        <button
          class="ghost icon small"
          aria-label="Find a branch"
          data-tip="Find a branch"
          data-tip-keys={commands.search_keys}
          on.click={@is_searching = true}
        >
          <Icon name={icons.search}/>
        </button>
      </nav>
    </header>
    children()
    if @is_searching {
      // Hiding a form cancels it. Without one, the page would warn that the typed text was lost.
      <form class="search" on.submit={}>
        <shortcuts.Palette
          commands={commands.in_palette(@board)}
          on.run={
            await next_draw()  // The form goes first, or a pick of this same screen would warn too.
            commands.follow(id, @board, value)
          }
          on.close={@is_searching = false}
        />
      </form>
    }
  </div>
}

view SectionLink(is_current: Bool, children: view(), ...a) {
  <a aria-current={if is_current { "page" }} ...>
    children()
  </a>
}

pub fn standing_on_team(summary: investigations.Summary) -> Text {
  match summary.role {
    :lead => "You lead this investigation"
    :engineer => "Led by {summary.lead} · you're an engineer"
    :observer => "Led by {summary.lead} · you're an observer"
  }
}
