// A bar that shows how many of the causes have each status.
import ../../share/board { Progress, Status }

fn count_of(progress: Progress, status: Status) -> Int {
  match status {
    :confirmed => progress.confirmed
    :open => progress.open
    :moot => progress.moot
    :ruled_out => progress.ruled_out
  }
}

fn caption(count: Int, status: Status) -> Text {
  match status {
    :confirmed => "{count} confirmed"
    :open => "{count} open"
    :moot => count.with_noun("no longer matters", "no longer matter")
    :ruled_out => "{count} ruled out"
  }
}

pub view ProgressBar(progress: Progress) {
  live present =
    [Status.confirmed, :open, :moot, :ruled_out].filter(status => count_of(progress, status) > 0)

  <div class="progress">
    <div class="bar" aria-hidden="true">
      for status in @present key status {
        <span class="is-{status.name}" style.flex-grow={count_of(progress, status)}></span>
      }
    </div>
    <ul class="legend" aria-label="Causes">
      for status in @present key status {
        <li class="is-{status.name}">{caption(count_of(progress, status), status)}</li>
      }
      if @present.is_empty() { <li class="is-moot">"No causes drawn yet"</li> }
    </ul>
  </div>
}
