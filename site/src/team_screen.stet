// An investigation's team, where the lead adds people and gives them their roles.
import avatar { Avatar }
import calls { Seen }
import icons { Icon }
import router
import widgets/combobox
import widgets/dialog
import widgets/menus
import ../../src/access { TeamRole }
import ../../src/investigations
import ../../src/team { Teammate }
import ./case_layout { Case }

table duties(role: TeamRole) -> Str {
  :lead     => "Lead · draws the tree and makes the rulings"
  :engineer => "Engineer · attaches evidence"
  :observer => "Observer · reads everything and changes nothing"
}

view TeamScreen(id: Text) at "/investigations/{id}/team" in Case {
  live summary = await Server.investigations.summary(id)
  live teammates = await Server.team.list(id)
  live may_choose = @summary.allowed.has(:choose_team)

  <main class="flow reading">
    <header>
      <hgroup><h2>"Team"</h2><p>"Only these people can see this investigation."</p></hgroup>
      if @may_choose { <SameTeamMenu id={id}/> }
      if @summary.allowed.has(:leave) {
        <button on.click={await leave(id)}>"Leave the team"</button>
      }
    </header>
    if @summary.allowed.has(:step_in) {
      <div class="alert warning">
        <p>"{@summary.lead}'s account is disabled, so nobody can make rulings."</p>
        <button on.click={await Server.team.step_in(id)}>"Take over the lead"</button>
      </div>
    }
    <ul class="list" aria-label="Team" tabindex="-1">
      for teammate in @teammates {
        <li>
          <Avatar name={teammate.name}/>
          <div>{teammate.name}<small>{duties(teammate.role)}</small></div>
          if teammate.has_left { <span class="badge warning">"Account disabled"</span> }
          if teammate.is_you { <span class="badge">"You"</span> }
          if @may_choose and not teammate.is_you { <TeammateMenu id={id} teammate={teammate}/> }
        </li>
      }
    </ul>
    if @may_choose { <AddPeopleForm id={id}/> }
  </main>
}

fn leave(id: Text) {
  detail = "You won't see this investigation unless the lead adds you again."
  if await dialog.confirm(
    "Leave this team?",
    detail: detail,
    accept: "Leave",
    is_destructive: true,
  ) {
    await Server.team.leave(id)
    router.push("/")
  }
}

view TeammateMenu(id: Text, teammate: Teammate) {
  action hand_over() {
    skip if running

    detail = "They'll draw the tree and make the rulings. You'll stay on as an engineer."
    if await dialog.confirm("Make {teammate.name} the lead?", detail: detail, accept: "Hand over") {
      await Server.team.hand_over(id, teammate.id)
    }
  }

  <menus.Menu class="ghost icon" aria-label="Change {teammate.name}">
    view label() { <Icon name={icons.ellipsis}/> }
    if teammate.role is :engineer {
      <menus.MenuItem on.click={Server.team.set_seat(id, teammate.id, :observer)}>
        "Make an observer"
      </menus.MenuItem>
    } else {
      <menus.MenuItem on.click={Server.team.set_seat(id, teammate.id, :engineer)}>
        "Make an engineer"
      </menus.MenuItem>
    }
    if not teammate.has_left {
      <menus.MenuItem on.click={hand_over()}>"Hand over the lead"</menus.MenuItem>
    }
    <menus.MenuItem on.click={Server.team.remove(id, teammate.id)}>
      "Remove from the team"
    </menus.MenuItem>
  </menus.Menu>
}

view SameTeamMenu(id: Text) {
  live listed = Server.investigations.list()
  live others = (@listed else []).filter(other => other.id != id)

  action add_from(other_id: Text, title: Text) {
    skip if running

    people = await Server.team.newcomers(id, other_id)
    if people.is_empty() { fail calls.invalid("There's nobody new on that team.") }
    listed_people = people.map(person => "{person.name} as an {person.seat.name}").join(", ")
    if await dialog.confirm(
      "Add {people.size.with_noun("person", "people")} from “{title}”?",
      detail: "This adds {listed_people}. They'll see all of this investigation.",
      accept: "Add them",
    ) {
      // allow(unchecked-edit): no refresh changes `people`, which is what the question listed.
      await Server.team.add_from(id, other_id, Seen.of(people))
    }
  }

  if not @others.is_empty() {
    <menus.Menu>
      view label() { "Add the team from" <Icon name={icons.chevron_down}/> }
      for other in @others {
        <menus.MenuItem on.click={add_from(other.id, other.title)}>{other.title}</menus.MenuItem>
      }
    </menus.Menu>
  }
}

view AddPeopleForm(id: Text) {
  var chosen = List<combobox.Option>()

  // allow(unchecked-edit): it only adds people, and shows nothing that's saved.
  <form
    class="card"
    on.submit={
      await Server.team.add(id, form)
      @chosen = []
    }
  >
    <h3>"Add people"</h3>
    <div class="addresses">
      <label for="emails">"Email addresses"</label>
      <combobox.MultiSelect
        id="emails"
        name="emails"
        allows_custom={true}
        options={[]}
        no_options=""
        chosen={@chosen}
        on.change={@chosen = value}
      />
      <small class="muted">"Type or paste the addresses that they sign in with."</small>
    </div>
    <label>
      "Role"
      <select name="seat">
        <option value="engineer">{duties(:engineer)}</option>
        <option value="observer">{duties(:observer)}</option>
      </select>
    </label>
    <footer><button class="primary">"Add to the team"</button></footer>
  </form>
}
