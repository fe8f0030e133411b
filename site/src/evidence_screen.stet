// All of an investigation's evidence, in a table to search and sort.
import fields
import locale
import extra/data_table { DataTable, Query }
import ../../share/record { Stance }
import ../../src/evidence { Exhibit }
import ../../src/investigations
import ./case_layout { Case }
import ./exhibits { OtherBranches, StanceBadge }
import ./labels
import ./naming { Names }
import ./addresses

// What the table searches, sorts and filters by. A piece of evidence has a row for each of its
// branches. The cells draw the rest from the row's exhibit, which is at `position` in the list.
data Row {
  id: Text,
  position: Int,
  number: Int,
  code: Text,
  stance: Text,
  finding: Text,
  details: Text,
  cause: Text,
  old_title: Text?,
  author: Text,
  at: Moment,
}

Row is fields.Fields

fn row_for(listed: [Exhibit], position: Int, names: Names) -> Row {
  exhibit = listed[position]
  Exhibit { number, details, old_title, cause_id, author, at, .. } = exhibit
  Row {
    id: "E{number} {cause_id}",
    position,
    number,
    code: "E{number}",
    stance: filed_under(exhibit.stance, exhibit.is_withdrawn),
    finding: exhibits.headline(exhibit),
    details,
    cause: names.of(cause_id),
    old_title,
    author,
    at,
  }
}

// The Stance filter has a withdrawn finding under that alone, whichever way it points.
table filed_under(stance: Stance?, is_withdrawn: Bool) -> Str {
  none            | _     => "Withdrawal"
  some(_)         | true  => "Withdrawn"
  some(:in_favor) | false => "For"
  some(:against)  | false => "Against"
}

// The same query, with each value that's checked in the Cause filter put another way.
fn with_causes(query: Query, restate: fn(Text) -> Text?) -> Query {
  checked = query.filter_values("cause")
  var restated = copy query
  for it in checked { restated = restated.with_filter("cause", it, false) }
  for it in checked.filter_map(restate) { restated = restated.with_filter("cause", it, true) }
  Query { ..query, filter: restated.filter }
}

view EvidenceScreen(id: Text) at "/investigations/{id}/evidence" in Case {
  live found = await Server.evidence.list(id)
  live board = await Server.investigations.standing(id)
  live names = Names(@board)

  // The table filters causes by name, but this has their ids, since redrawing can swap two names.
  var query = Query {}
  live columns = [
    data_table.column("number", "No.", also_shows: ["code"]),
    data_table.column("stance", "Stance", filter: true, cell_class: "card-top"),
    data_table.column("finding", "Finding", cell_class: "wrap", also_shows: ["details"]),
    data_table.column("cause", "Cause", filter: true, cell_class: "wrap", also_shows: [
      "old_title",
    ]),
    data_table.column("author", "From", filter: true),
    data_table.column("at", "Attached"),
  ]
  live rows = List.filled_by(@found.size, position => row_for(@found, position, @names))
  live table = data_table.table(
    @rows,
    row => row.id,
    @columns,
    with_causes(@query, cause_id => @names.of(cause_id)),
    default_sort: "-number",
    on.query: @query = with_causes(value, name => @names.cause_called(name)),
  )

  <main class="flow">
    <hgroup>
      <h2>"Evidence"</h2>
      <p>"Everything that the team has found. To attach more, open its cause."</p>
    </hgroup>
    <DataTable table={@table} label="Evidence" empty="Nobody has attached any evidence yet.">
      view cell(row, field) {
        exhibit = @found.get(row.position) else return
        match field {
          "number" => <a class="row-link" href={addresses.cause_address(id, exhibit.cause_id)}>
            {row.code}
          </a>
          "stance" => <StanceCell exhibit={exhibit}/>
          "finding" => <div>
            if exhibit.is_withdrawn { <del>{row.finding}</del> } else { {row.finding} }
            <small class="details muted">{row.details}</small>
          </div>
          "cause" => <div>
            {row.cause}
            <labels.OldTitle title={row.old_title}/>
            <OtherBranches count={exhibit.other_branch_ids.size}/>
          </div>
          "at" => "{locale.date_time(row.at)}"
          else => "{@table.cell_text(row, field)}"
        }
      }
    </DataTable>
  </main>
}

view StanceCell(exhibit: Exhibit) {
  <div class="stances">
    if exhibit.stance is none {
      <span class="badge">"Withdrawal"</span>
    } else {
      <StanceBadge stance={exhibit.stance}/>
    }
    if exhibit.is_withdrawn { <span class="badge">"Withdrawn"</span> }
  </div>
}
