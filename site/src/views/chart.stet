// The timeline itself: a row for each track, under the cases and a cursor that can be slid along.
import ../rules/clock { Second, Span, length_text, minute_text, time_text }
import ../rules/presence { presence_at }
import ../state
import ../tracks { Step, Track, ticks_in }
import ../wording { presence_label }
import ./strip { Strip, percent }

// The rows are drawn over `window`, and their totals are for the `counted` part of it.
pub view Chart(
  step: Step,
  tracks: List<Track>,
  window: Span,
  counted: List<Span>,
  on.pick_case: Text,
) {
  var chosen: Second? = none
  live moment = (@chosen else middle_of(counted[0])).clamp(window.start, window.end - 1)
  live calls = calls_in(window)

  <div class="chart">
    <div class="backdrop" aria-hidden="true">
      for i, call in @calls key i {
        <span class="band" style.left="{call.left}%" style.width="{call.width}%"></span>
      }
      <span class="cursor" style.left="{position(@moment, window)}%"></span>
    </div>
    <div class="line head">
      <span>"Cases"</span>
      <div class="calls">
        for i, call in @calls key i {
          <button
            class="plain"
            style.left="{call.left}%"
            style.width="{call.width}%"
            data-tip={call.tip}
            on.click={on.pick_case(call.case_id)}
          >
            <bdi>{call.number}</bdi>
          </button>
        }
      </div>
    </div>
    <div class="line head">
      <span></span>
      <div class="axis">
        for tick in ticks_in(window) {
          <span style.left="{position(tick, window)}%">{minute_text(tick)}</span>
        }
        <input
          type="range"
          aria-label="Moment"
          aria-valuetext={time_text(@moment)}
          min={window.start}
          max={window.end - 1}
          value={@moment}
          on.input={@chosen = value}
        />
      </div>
      <b class="moment">"At {time_text(@moment)}"</b>
      <b class="sum">
        if step.has_reached(:combined) { "Attended" } else { "Adds up to" }
      </b>
    </div>
    for track in tracks {
      <Row track={track} step={step} window={window} counted={counted} moment={@moment}/>
    }
  </div>
}

view Row(track: Track, step: Step, window: Span, counted: List<Span>, moment: Second) {
  live lanes = track.lanes(step, state.dropout_limit.seconds, window)
  live seconds = track.seconds(step, counted)
  live stays = track.stays()
  live presence = presence_at(
    @stays,
    if step == :marked { state.dropout_limit.seconds } else { 0 },
    moment,
    entered: track.entered,
  )
  live is_plain = not step.has_reached(:separated)

  <div class="line track" data-kind={track.kind}>
    <div class="name"><b>{track.name}</b><small>{track.detail}</small></div>
    <div class="lanes">
      for i, lane in @lanes key i {
        if @lanes.size > 1 and step != :logged { <small>{lane.label}</small> }
        <Strip stretches={lane.stretches} is_plain={@is_plain}/>
      }
    </div>
    if @is_plain and @presence != :away {
      <span class="now">"Connected"</span>
    } else {
      <span class="now now-{@presence.name}">{presence_label(@presence)}</span>
    }
    <span class="sum total">{length_text(@seconds)}</span>
  </div>
}

// One call of a case, placed in percents of the window.
data Band { case_id: Text, number: Text, tip: Text, left: F64, width: F64 }

fn calls_in(window: Span) -> List<Band> {
  state.session.cases.flat_map(case => {
    case.calls.filter(call => call.overlaps(window)).map(call => {
      left = position(max(call.start, window.start), window)
      right = position(min(call.end, window.end), window)
      tip = "{case.number} {case.title}, {call.text()}"
      Band { case_id: case.id, number: case.number, tip, left, width: right - left }
    })
  })
}

fn position(time: Second, window: Span) -> F64 { percent(time - window.start, window.length()) }

fn middle_of(span: Span) -> Second { span.start + span.length() / 2 }
