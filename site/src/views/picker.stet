// Lets the clerk say who was on some connections: one person, several who shared, or none of them.
import icons { Icon }
import text_search
import widgets/combobox { MultiSelect, Option }
import ../devices { suggestions_for }
import ../rules/linking { Caller, Identity }
import ../state
import ./person_form { PersonForm }

pub view Picker(label: Str, callers: List<Caller>, identity: Identity, on.decide) {
  var search = ""
  var is_adding = false
  live everyone = state.session.people.map(it => Option { value: it.id, label: it.name })
  live chosen = @everyone.filter(it => callers[0].is_used_by(it.value))

  fn decide(next: Identity) {
    state.decide(callers.map(it => it.connection), next)
    on.decide()
  }

  // A double click would take a decision back, or make one in the row that has moved up.
  fn press(click: PointerEvent, next: Identity) {
    if click.click_count <= 1 { decide(next) }
  }

  <div class="picker" tabindex="-1">
    <div class="pick">
      <MultiSelect
        aria-label="Who is {label}?"
        placeholder={placeholder_for(identity)}
        chosen={@chosen}
        options={@everyone.filter(it => text_search.contains(it.label, @search))}
        on.search={@search = value}
        on.change={decide(
          if value.is_empty() { :unidentified } else { :people(value.map(it => it.value)) }
        )}
      />
      <button
        class="ghost small"
        aria-label="{label} is not a participant"
        aria-pressed={identity == :bystander}
        on.click={press(event, if identity == :bystander { :unidentified } else { :bystander })}
      >
        "Not a participant"
      </button>
    </div>
    if identity == :unidentified {
      <div class="suggestions">
        for suggestion in suggestions_for(callers, state.session.profiles, state.sheets) {
          <button
            class="small suggestion"
            aria-label="{label} is {suggestion.name}"
            on.click={press(event, :people([suggestion.person_id]))}
          >
            <b>"{suggestion.name}?"</b>
            <span>{suggestion.why}</span>
          </button>
        }
        <button
          class="small ghost"
          aria-label="{label} is someone new"
          on.click={@is_adding = true}
        >
          <Icon name={icons.user_plus}/>"Someone new"
        </button>
      </div>
    }
    if @is_adding {
      <PersonForm
        title="Add the person on “{label}”"
        connections={callers.map(it => it.connection)}
        on.close={@is_adding = false}
      />
    }
  </div>
}

table placeholder_for(identity: Identity) -> Str {
  :unidentified => "Choose a person"
  :bystander    => "Nobody on your list"
  :people(_)    => "Shared with…"
}
