// A clerk notes calls to the minute, and lets the parties in as their case is called. So the
// seconds before someone comes in on time, which are that call's lead-in, aren't held against them.
import ./clock { Second, Span }
import ./presence { Stay, is_during, is_in }

const first_minute = 60

// In a shorter call, someone may have missed most of it by the end of its first minute.
const shortest_call = 120

spec fn is_attending(stays: [Stay], entered: [Span], second: Int) -> Bool {
  is_during(entered, second) or is_in(stays, :hearing, second)
}

// Whether they first attend the call at `arrival`, and that's on time.
spec fn is_on_time_from(arrival: Int, call: Span, stays: [Stay], entered: [Span]) -> Bool {
  call.end - call.start >= 120
    and call.start <= arrival < call.start + 60
    and is_attending(stays, entered, arrival)
    and every second in call.start..arrival { not is_attending(stays, entered, second) }
}

// Whether this second is in the call, and not before they came in on time for it.
spec fn is_judged_in(call: Span, stays: [Stay], entered: [Span], second: Int) -> Bool {
  call.start <= second < call.end and not any arrival in call.start..call.end {
    second < arrival and is_on_time_from(arrival, call, stays, entered)
  }
}

// If two calls hold a second, both have to excuse it, or one's lead-in could hide a wait through
// the whole of the other.
pub spec fn is_judged(calls: [Span], stays: [Stay], entered: [Span], second: Int) -> Bool {
  any call in calls { is_judged_in(call, stays, entered, second) }
}

// There's a lead-in for each call that they were on time for, unless they were there from its
// start.
pub spec fn are_the_lead_ins(spans: [Span], calls: [Span], stays: [Stay], entered: [Span]) -> Bool {
  has_only_those = every it in spans {
    it.start < it.end and any call in calls {
      it.start == call.start and is_on_time_from(it.end, call, stays, entered)
    }
  }

  has_only_those and every call in calls {
    every arrival in call.start + 1..call.end {
      if is_on_time_from(arrival, call, stays, entered) {
        any it in spans { it.start == call.start and it.end == arrival }
      }
    }
  }
}

pub fn lead_ins_of(calls: [Span], stays: [Stay], entered: [Span]) -> List<Span> {
  claim are_the_lead_ins(result, calls, stays, entered)
  claim if result.is_empty() {
    every second: Int {
      is_judged(calls, stays, entered, second) == is_during(calls, second)
    }
  }

  calls.map(call => lead_in(call, stays, entered)).filter(it => it.start < it.end)
}

// Returns the calls without their lead-ins.
pub fn judged_parts(calls: [Span], stays: [Stay], entered: [Span]) -> List<Span> {
  claim every second: Int {
    is_during(result, second) == is_judged(calls, stays, entered, second)
  }

  calls.map(call => judged_part(call, stays, entered))
}

fn judged_part(call: Span, stays: [Stay], entered: [Span]) -> Span {
  claim every second: Int {
    result.has(second) == is_judged_in(call, stays, entered, second)
  }

  Span { start: lead_in(call, stays, entered).end, end: call.end }
}

// This is empty if there's nothing to excuse.
fn lead_in(call: Span, stays: [Stay], entered: [Span]) -> Span {
  claim result.start == call.start and result.end <= call.end
  claim result.end == call.start or is_on_time_from(result.end, call, stays, entered)
  claim every arrival in call.start..call.end {
    if is_on_time_from(arrival, call, stays, entered) { arrival == result.end }
  }

  if call.length() >= shortest_call
      and first_attended(call, stays, entered) is some(arrival)
      and arrival - call.start < first_minute {
    return Span { start: call.start, end: arrival }
  }

  Span { start: call.start, end: call.start }
}

fn first_attended(call: Span, stays: [Stay], entered: [Span]) -> Second? {
  claim if result is some(first) { call.has(first) and is_attending(stays, entered, first) }
  claim every second in call.start..(result else call.end) {
    not is_attending(stays, entered, second)
  }

  attended = stays.filter(stay => stay.room == :hearing).map(stay => stay.span) + entered
  prove every second: Int {
    is_during(attended, second) == is_attending(stays, entered, second)
  }

  attended.filter(it => it.overlaps(call)).map(it => max(it.start, call.start)).min()
}
