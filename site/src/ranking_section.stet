// The open causes, ranked by how much of the tree disproving each one would close.
import ../../share/board { Outlook }
import ../../share/ranking
import ./labels

pub view RankingSection(id: Text, outlook: Outlook) {
  live prospects = ranking.rank(outlook.top)
  live in_play = outlook.top.in_play().size

  if not @prospects.is_empty() {
    <section>
      <h3>"Test next"</h3>
      <p class="muted">
        "How many of the {@in_play} boxes still in play each would close, if disproved."
      </p>
      <ol class="links ranking">
        for prospect in @prospects {
          box = outlook.boxes.get(prospect.id) else continue
          <li>
            <span class="place">{ranking.place(@prospects, prospect)}</span>
            <div class="cause">
              <a href={labels.branch_address(id, box.id)}>{box.branch.title}</a>
              <div class="reach">
                <span class="track">
                  <span style.width="{prospect.closes * 100 / @in_play}%"></span>
                </span>
                <small>"Closes {prospect.closes}"</small>
              </div>
            </div>
          </li>
        }
      </ol>
    </section>
  }
}
