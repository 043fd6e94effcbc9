// Lets the clerk say who was on some connections: one person, several who shared, or none of them.
import text_search
import widgets/combobox { MultiSelect, Option }
import ../devices { suggestions_for }
import ../rules/linking { Caller, Identity }
import ../state

pub view Picker(label: Str, callers: List<Caller>, identity: Identity, on.decide) {
  var search = ""
  live everyone = state.session.people.map(it => Option { value: it.id, label: it.name })
  live chosen = @everyone.filter(it => callers[0].is_used_by(it.value))

  fn decide(next: Identity) {
    state.decide(callers.map(it => it.connection), next)
    on.decide()
  }

  // A double click would take a decision back, or make one in the row that has moved up.
  fn press(click: PointerEvent, next: Identity) {
    if click.click_count <= 1 { decide(next) }
  }

  <div class="picker" tabindex="-1">
    <div class="pick">
      <MultiSelect
        aria-label="Who is {label}?"
        placeholder={placeholder_for(identity)}
        chosen={@chosen}
        options={@everyone.filter(it => text_search.contains(it.label, @search))}
        on.search={@search = value}
        on.change={decide(
          if value.is_empty() { :unidentified } else { :people(value.map(it => it.value)) }
        )}
      />
      <button
        class="ghost small"
        aria-label="{label} is not a participant"
        aria-pressed={identity == :bystander}
        on.click={press(event, if identity == :bystander { :unidentified } else { :bystander })}
      >
        "Not a participant"
      </button>
    </div>
    if identity == :unidentified {
      <div class="suggestions">
        for suggestion in suggestions_for(callers, state.session.profiles, state.sheets) {
          <button
            class="small suggestion"
            aria-label="{label} is {suggestion.name}"
            on.click={press(event, :people([suggestion.person_id]))}
          >
            <b>"{suggestion.name}?"</b>
            <span>{suggestion.why}</span>
          </button>
        }
      </div>
    }
  </div>
}

table placeholder_for(identity: Identity) -> Str {
  :unidentified => "Choose a person"
  :bystander    => "Nobody on your list"
  :people(_)    => "Shared with…"
}
