// The third stage, which shows the log becoming the record one step at a time.
import ../rules/clock { hull }
import ../rules/court { Case }
import ../rules/sheet { is_near }
import ../saved { DropoutLimit }
import ../state
import ../tracks { Step, Track, tracks_at, window_around }
import ./chart { Chart }
import ./nothing_yet { NothingYet }
import ./strip { Legend }

table step_label(step: Step) -> Str {
  :logged    => "As logged"
  :linked    => "Link devices"
  :separated => "Separate waiting"
  :combined  => "Combine overlaps"
  :marked    => "Mark dropouts"
}

table explanation_of(step: Step) -> Str {
  :logged    => "Each name and number has its own row, just as the log gives it."
  :linked    => "Devices are gathered under their people. Adding them up still counts too much."
  :separated => "Time in the waiting room is taken out. It never counts as attendance."
  :combined  => "Someone on two devices, or in the courtroom as well, is counted once for each second."
  :marked    => "A short gap isn't counted as time attended, but it doesn't stop someone from being present."
}

pub view TimelineStage() {
  var step = Step.marked
  var case_id = ""
  live case = state.session.cases.first_where(it => it.id == @case_id)
  live span = if @case is some(shown) { hull(shown.calls) } else { state.session.span() }

  if state.session.connections.is_empty() and state.visits.is_empty() {
    <NothingYet title="No timeline yet" button="Paste the log">
      "Once you've pasted a log, you'll see here where everyone was."
    </NothingYet>
    return
  }

  <header class="lead">
    <hgroup>
      <h2>"Who was where"</h2>
      <p>"Go through the steps to see how the log becomes the record, or slide to any second."</p>
    </hgroup>
    <div class="row">
      <label>
        "Show"
        <select value={edit @case_id}>
          <option value="">"The whole session"</option>
          for each_case in state.session.cases {
            <option value={each_case.id}>{each_case.number}</option>
          }
        </select>
      </label>
      <label>
        "Longest short dropout"
        <select value={state.dropout_limit} on.change={state.set_dropout_limit(value)}>
          for choice in DropoutLimit.all { <option value={choice.name}>{choice.label}</option> }
        </select>
      </label>
    </div>
  </header>
  <section class="card board" aria-label="Timeline">
    <div class="steps">
      <div class="segmented" role="group" aria-label="Step">
        for choice in Step.all {
          <button aria-pressed={choice == @step} on.click={@step = choice}>
            {step_label(choice)}
          </button>
        }
      </div>
      <p class="muted" role="status">{explanation_of(@step)}</p>
    </div>
    if @span is some(shown) {
      <Chart
        key={@case_id}
        step={@step}
        tracks={tracks_for(@step, @case)}
        window={window_around(shown)}
        counted={if @case is some(chosen) { chosen.calls } else { [shown] }}
        on.pick_case={@case_id = if value == @case_id { "" } else { value }}
      />
    }
    if @step.has_reached(:separated) {
      <Legend
        dropout_limit={state.dropout_limit.label}
        has_courtroom={@step.has_reached(:combined) and not state.visits.is_empty()}
      />
    }
  </section>
}

// For one case, that's those who were expected at it, and anyone else who was on the call.
fn tracks_for(step: Step, case: Case?) -> List<Track> {
  shown =
    case else return tracks_at(step, state.session.people, state.callers, visits: state.visits)
  near = state.callers.filter(it => is_near(it.connection.stays, shown))
  people = state.session.people.filter(person => {
    person.is_expected_at(shown) or near.any(it => it.is_used_by(person.id))
  })

  // A person keeps all of their connections, since a gap is measured between two of them.
  tracks_at(step, people, state.callers, visits: state.visits)
    .filter(it => it.kind == :person or is_near(it.stays(), shown))
}
