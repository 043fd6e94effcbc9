// Lets the clerk record that someone was in the courtroom, and remove what's been recorded.
import ../paper { Paper, Row }
import ../reading/docket { read_span }
import ../rules/courtroom { Entry, Extent }
import ../state
import ../wording { extent_text }
import ./form_dialog { FormDialog }

table Choice | label: Str {
  whole_case | "For this whole case"
  all_cases  | "For all of their cases"
  between    | "Between two times"
}

pub view CourtroomForm(paper: Paper, row: Row, on.close) {
  var choice = Choice.whole_case
  var from = ""
  var until = ""
  var refusal: Text? = none
  live entries = state.paperwork.entries.filter(it => it.person_id == row.person_id)

  fn record() {
    extent: Extent = match @choice {
      :whole_case => :whole_case(paper.case_id, paper.number)
      :all_cases => :all_cases
      :between => :between(read_span(@from, @until, state.log_date) catch e {
        @refusal = e.reason
        return
      })
    }

    state.record(Entry { person_id: row.person_id, name: row.name, extent })
    on.close()
  }

  <FormDialog
    title="{row.name} in the courtroom"
    accept="Record"
    refusal={@refusal}
    on.accept={record()}
    on.close={on.close()}
  >
    <ul class="entries" aria-label="Recorded so far" tabindex="-1">
      for i, entry in @entries key i { <EntryRow entry={entry}/> }
    </ul>
    <fieldset>
      <legend>"When were they there?"</legend>
      for option in Choice.all {
        <label>
          <input
            type="radio"
            name="extent"
            autofocus={option == :whole_case}
            checked={option == @choice}
            on.change={(@choice, @refusal) = (option, none)}
          />
          {option.label}
        </label>
      }
    </fieldset>
    if @choice == :between {
      <div class="times">
        <label>"From" <input value={edit @from}/></label>
        <label>"Until" <input value={edit @until}/></label>
      </div>
    }
  </FormDialog>
}

view EntryRow(entry: Entry) {
  live when = extent_text(entry.extent)
  live is_idle = entry.extent is :between(span) and not state.session.cases.any(case => {
    entry.has_row_at(case, state.session.people) and case.calls.any(call => call.overlaps(span))
  })

  <li>
    <span>
      "Recorded {@when}" if @is_idle { ", which is outside their cases" }
    </span>
    // A double click's second half would remove the entry that has moved up.
    <button
      type="button"
      class="small"
      aria-label="Remove the entry {@when}"
      on.click={if event.click_count <= 1 { state.remove_entry(entry) }}
    >
      "Remove"
    </button>
  </li>
}
