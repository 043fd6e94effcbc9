// A clerk notes calls to the minute, and lets the parties in as their case is called. So the
// seconds before someone comes in on time, which are that call's lead-in, aren't held against them.
import ./clock { Span }
import ./presence { Stay, is_during, is_in }

const first_minute = 60

// In a shorter call, someone may have missed most of it by the end of its first minute.
const shortest_call = 120

pub spec fn is_attending(stays: [Stay], entered: [Span], second: Int) -> Bool {
  is_during(entered, second) or is_in(stays, :hearing, second)
}

// Whether they first attend the call at `arrival`, and that's on time.
pub spec fn is_on_time_from(arrival: Int, call: Span, stays: [Stay], entered: [Span]) -> Bool {
  call.end - call.start >= 120
    and call.start <= arrival < call.start + 60
    and is_attending(stays, entered, arrival)
    and every second in call.start..arrival { not is_attending(stays, entered, second) }
}

// Whether a person is judged by this second. If two calls hold it, both have to excuse it, or one's
// lead-in could hide a wait through the whole of the other.
pub spec fn is_judged(calls: [Span], stays: [Stay], entered: [Span], second: Int) -> Bool {
  any call in calls {
    call.start <= second < call.end
      and not any arrival in second + 1..call.end { is_on_time_from(arrival, call, stays, entered) }
  }
}

// Returns a lead-in for each call that they were on time for, unless they were there from its
// start.
pub fn lead_ins_of(calls: [Span], stays: [Stay], entered: [Span]) -> List<Span> {
  calls.map(call => lead_in(call, stays, entered)).filter(it => it.start < it.end)
}

// Returns the calls without their lead-ins.
pub fn judged_parts(calls: [Span], stays: [Stay], entered: [Span]) -> List<Span> {
  calls.map(call => Span { start: lead_in(call, stays, entered).end, end: call.end })
}

// This is empty if there's nothing to excuse.
fn lead_in(call: Span, stays: [Stay], entered: [Span]) -> Span {
  nothing = Span { start: call.start, end: call.start }
  if call.length() < shortest_call { return nothing }

  attended = stays.filter(stay => stay.room == :hearing).map(stay => stay.span) + entered
  arrival = attended.filter(it => it.overlaps(call)).map(it => max(it.start, call.start)).min()
    else return nothing
  if arrival - call.start < first_minute {
    Span { start: call.start, end: arrival }
  } else {
    nothing
  }
}
