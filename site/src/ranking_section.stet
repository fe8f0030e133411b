// The open causes, ranked by how much of the tree disproving each one would close.
import ../../share/board { Outlook }
import ../../share/ranking
import ./naming { Names }
import ./what_if
import ./addresses

pub view RankingSection(id: Text, outlook: Outlook, names: Names) {
  live prospects = ranking.rank(outlook.top)
  live boxes = outlook.by_cause()
  live in_play = outlook.top.in_play().size

  // A row that's removed under the pointer, as when its link is followed, never hears it leave.
  task forget_pointer { what_if.point_at(none) }

  if not @prospects.is_empty() {
    <section>
      <h3>"Test next"</h3>
      <p class="muted">
        "How many of the {@in_play} boxes still in play each would close, if disproved."
      </p>
      <ol class="links ranking" tabindex="-1">
        for prospect in @prospects {
          box = @boxes.get(prospect.id) else continue
          <li
            on.pointerenter={what_if.point_at(prospect.id)}
            on.pointerleave={what_if.point_at(none)}
            on.focusin={what_if.point_at(prospect.id)}
            on.focusout={what_if.point_at(none)}
          >
            <span class="place">{ranking.place(@prospects, prospect)}</span>
            <div class="cause">
              <a href={addresses.branch_address(id, box.branch)}>{names.of(prospect.id)}</a>
              <div class="reach">
                <span class="track">
                  <span style.width="{prospect.closes * 100 / @in_play}%"></span>
                </span>
                <small>"Closes {prospect.closes}"</small>
              </div>
            </div>
            <span class="suppose">
              <what_if.SupposeButton cause_id={prospect.id} title={names.of(prospect.id)}/>
            </span>
          </li>
        }
      </ol>
    </section>
  }
}
