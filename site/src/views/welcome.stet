// What a first visit begins with: a few lines of a log, and what the page makes of them.
import icons { Icon }
import ../reading/log { read_log }
import ../rules/clock { Span, length_text }
import ../rules/presence { combine, seconds_spent }
import ../state
import ./strip { Legend, Strip }

const snippet = """
  09:02:10 +1 555 010 4477 joined the waiting room
  09:08:00 +1 555 010 4477 was admitted
  09:11:30 +1 555 010 4477 left (network error)
  09:12:15 Maria Ortiz's iPad joined
  09:15:00 +1 555 010 4477 rejoined
  09:21:00 Meeting ended
  """

// The case is heard from 9:05 to 9:20.
const heard = Span { start: 32_700, end: 33_600 }

pub view Welcome() {
  live stretches = combine(
    read_log(snippet).connections.flat_map(it => it.stays),
    state.dropout_limit.seconds,
    [heard],
  )

  <section class="welcome card">
    <div class="pitch">
      <h2>"Who was really there for each case?"</h2>
      <p>
        "Paste a video hearing's join and leave log. You get a draft appearance sheet for each case, "
        "which allows for dropouts and second devices, and shows anyone left in the waiting room."
      </p>
      <div class="row">
        <button class="primary" on.click={state.load_example()}>"Try an example morning"</button>
        <span class="muted">"or paste your own below"</span>
      </div>
    </div>
    <figure aria-label="An example">
      <pre>{snippet}</pre>
      <Icon name={icons.arrow_down}/>
      <div class="outcome">
        <p>
          <b>"Maria Ortiz"</b>
          <span>
            "attended {length_text(seconds_spent(@stretches, :attending))} of her {heard.length() / 60}-minute case"
          </span>
        </p>
        <Strip stretches={@stretches}/>
        <Legend dropout_limit={state.dropout_limit.label}/>
      </div>
    </figure>
  </section>
}
