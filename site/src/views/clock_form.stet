// Asks how far the court's clock is from UTC.
import ../rules/clock { Offset }

type Hours = Int where 0 <= it <= 23, "Give from 0 to 23 hours."
type Minutes = Int where 0 <= it <= 59, "Give from 0 to 59 minutes."

table Way | sign: Int | label: Str {
  behind  | -1        | "behind UTC"
  ahead   | 1         | "ahead of UTC"
}

pub view ClockForm(answer: Offset?, on.answer: Offset) {
  var hours: Hours? = answer.map(it => Hours(it.abs() / 60))
  var minutes: Minutes? = answer.map(it => Minutes(it.abs() % 60))
  var way: Way = if (answer else 0) > 0 { :ahead } else { :behind }

  // Zero is an answer, but two blanks aren't.
  live is_blank = @hours is none and @minutes is none

  fn send() {
    if not @is_blank {
      on.answer(@way.sign * (60 * (@hours else 0) + (@minutes else 0)))
    }
  }

  <form class="clock-form" aria-label="The court's clock" on.submit={send()}>
    <label>"Hours" <input inputmode="numeric" value={edit @hours}/></label>
    <label>"Minutes" <input inputmode="numeric" value={edit @minutes}/></label>
    <label>
      "Ahead or behind"
      <select value={edit @way}>
        for choice in Way.all { <option value={choice.name}>{choice.label}</option> }
      </select>
    </label>
    <button disabled={@is_blank}>"Move the times"</button>
  </form>
}
