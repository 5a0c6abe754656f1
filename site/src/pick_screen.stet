// The researcher's first question: which name is this about?
import drafts
import icons { Icon }
import text_search
import ../../src/roadside { Choice, Standing }
import ./parts { Spoken }
import ./shell { Shell }
import ./unsent { UnsentRow }

table Group | heading: Str {
  returned  | "Returned to you"
  to_ask    | "Still to ask"
  pending   | "Waiting for approval"
  settled   | "Approved"
}

table group_of(standing: Standing) -> Group {
  :returned(_)                        => :returned
  :to_ask                             => :to_ask
  :pending(_) or :pending_for_another => :pending
  :settled                            => :settled
}

view PickScreen(edit search: Text = "") at "/ask" in Shell {
  live choices = await Server.roadside.choices()
  live found = @choices.filter(choice => text_search.contains(choice.name, @search.trim()))
  live held = unsent.by_name(drafts.on_other_screens(), @choices)
  live found_held = @held.filter(it => text_search.contains(it.name, @search.trim()))
  live others = @found.filter(choice => not @held.any(it => it.place_id == choice.id))

  <title>"Which name?"</title>
  <div class="roadside stack">
    <h1>"Which name?"</h1>
    <input type="search" aria-label="Find a name" placeholder="Find a name" value={edit @search}/>
    if @choices.is_empty() {
      <p class="empty">"The book has no names yet."</p>
    } else if @found.is_empty() and @found_held.is_empty() {
      <p class="empty">"No name in the book has “{@search.trim()}” in it."</p>
    }
    if not @found_held.is_empty() {
      <h2>"Not sent yet"</h2>
      <ul class="tiles choices-unsent">
        for name in @found_held { <UnsentRow unsent={name}/> }
      </ul>
    }
    for group in Group.all {
      members = @others.filter(choice => group_of(choice.standing) == group)
      if members.is_empty() { continue }
      <h2>{group.heading}</h2>
      <ul class="tiles choices-{group.name}">
        for choice in members { <ChoiceRow choice={choice}/> }
      </ul>
    }
  </div>
}

// If she has a request under way for the name, that's where she's taken.
fn address_of(choice: Choice) -> Href {
  match choice.standing {
    :returned(id) | :pending(id) => "/requests/{id}"
    else => "/ask/{choice.id}"
  }
}

view ChoiceRow(choice: Choice) {
  <li>
    <a class="tile" href={address_of(choice)} aria-label={choice.name}>
      <span class="grow">
        <strong class="place-name">{choice.name}</strong>
        if choice.in_force is some(in_force) {
          <Spoken pronunciation={in_force}/>
        } else {
          <span>{choice.kind.label}</span>
        }
      </span>
      <Icon name={icons.chevron_right}/>
    </a>
  </li>
}
