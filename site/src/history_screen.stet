// An investigation's history, newest first.
import icons { Icon }
import locale
import ../../src/history { ShownEvent }
import ./case_layout { Case }
import ./addresses

view HistoryScreen(id: Text, before: Int? = none) at "/investigations/{id}/history" in Case {
  live page = await Server.history.page(id, before)

  <main class="flow reading">
    <hgroup>
      <h2>"History"</h2><p>"Every change, newest first. Nothing here can be edited."</p>
    </hgroup>
    <ol class="timeline">
      for event in @page.events { <EventRow id={id} event={event}/> }
    </ol>
    <nav class="row" aria-label="Pages">
      if before is not none { <a href="/investigations/{id}/history">"Newest"</a> }
      if @page.older is some(older) {
        <a class="end" href="/investigations/{id}/history?before={older}">"Older"</a>
      }
    </nav>
  </main>
}

view EventRow(id: Text, event: ShownEvent) {
  live done = event.done

  <li class={@done.topic.name}>
    <span class="dot">
      <Icon
        name={match @done.topic {
          :investigation => icons.satellite
          :team => icons.users
          :tree => icons.network
          :evidence => icons.paperclip
          :ruling => icons.gavel
        }}
      />
    </span>
    <div>
      <p class="deed">
        <b>"{event.person} "</b>
        if @done.branch_id is some(cause_id) {
          <a href={addresses.cause_address(id, cause_id)}>{@done.deed}</a>
        } else {
          {@done.deed}
        }
      </p>
      if not @done.quote.is_empty() { <p class="prose muted">{@done.quote}</p> }
      if not @done.effect.is_empty() { <p class="effect">{@done.effect}</p> }
    </div>
    <small class="muted">{locale.date_time(event.at)}</small>
  </li>
}
