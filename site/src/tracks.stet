// The rows of the timeline, as they stand after each step from the raw log to the record.
import ./devices { devices_in }
import ./rules/clock { Second, Span, day_length }
import ./rules/connection { Connection }
import ./rules/court { Person, role_text }
import ./rules/courtroom { Visit, times_in_courtroom }
import ./rules/linking { Caller }
import ./rules/presence { Stay, Stretch, combine, seconds_spent }

pub type Step = logged | linked | separated | combined | marked

pub fn Step.has_reached(self, other: Step) -> Bool { Int(self) >= Int(other) }

pub data Lane { label: Text, stretches: List<Stretch> }

pub type Kind = device | person | unidentified | bystander

// A person, or a device that isn't linked to one. `entered` has a person's times in the courtroom,
// from the step that combines them with the log's.
pub data Track {
  key id: Text,
  name: Text,
  detail: Text,
  kind: Kind,
  connections: List<Connection>,
  entered: List<Span> = [],
}

pub fn tracks_at(
  step: Step,
  people: [Person],
  callers: [Caller],
  visits: [Visit] = [],
) -> List<Track> {
  if step == :logged { return device_tracks(callers, :device, "") }
  unidentified = callers.filter(it => it.identity == :unidentified)
  bystanders = callers.filter(it => it.identity == :bystander)
  people.map(
    person => person_track(person, callers, if step.has_reached(:combined) { visits } else { [] })
  )
    + device_tracks(unidentified, :unidentified, "Unidentified")
    + device_tracks(bystanders, :bystander, "Not a participant")
}

fn person_track(person: Person, callers: [Caller], visits: [Visit]) -> Track {
  connections = callers.filter(it => it.is_used_by(person.id)).map(it => it.connection)
  detail = role_text(person.roles)
  entered = times_in_courtroom(visits, person.id)
  Track { id: "person {person.id}", name: person.name, detail, kind: :person, connections, entered }
}

fn device_tracks(callers: [Caller], kind: Kind, detail: Str) -> List<Track> {
  devices_in(callers).map(device => {
    connections = device.callers.map(it => it.connection)
    Track { id: "{kind.name} {device.label}", name: device.label, detail, kind, connections }
  })
}

pub fn Track.stays(self) -> List<Stay> { @connections.flat_map(it => it.stays) }

pub fn Track.lanes(self, step: Step, dropout_limit: Int, window: Span) -> List<Lane> {
  if step.has_reached(:combined) or @connections.is_empty() {
    limit = if step == :marked { dropout_limit } else { 0 }
    return [Lane { label: "", stretches: combine(@stays(), limit, [window], entered: @entered) }]
  }

  packed(@connections).map(lane => {
    Lane { label: lane[0].label(), stretches: combine(lane.flat_map(it => it.stays), 0, [window]) }
  })
}

// Gives each device a lane, and another wherever two connections have its name at once.
fn packed(connections: [Connection]) -> List<List<Connection>> {
  var lanes = List<List<Connection>>()
  for next in connections {
    free = lanes.find_where(lane => {
      lane[0].label() == next.label() and lane[lane.size - 1].span().end <= next.span().start
    })

    if free is some(at) { lanes[at].push(next) } else { lanes.push([next]) }
  }

  lanes
}

// What adding up the track would give if the work stopped at this step. Before the connections are
// combined that's too much, which is what the timeline is there to show.
pub fn Track.seconds(self, step: Step, periods: [Span]) -> Int {
  if step.has_reached(:combined) {
    stretches = combine(@stays(), 0, periods, entered: @entered)
    return seconds_spent(stretches, :attending) + seconds_spent(stretches, :courtroom)
  }

  @connections.sum(connection => {
    stretches = combine(connection.stays, 0, periods)
    waiting = if step == :separated { 0 } else { seconds_spent(stretches, :waiting) }
    seconds_spent(stretches, :attending) + waiting
  })
}

// Adds a margin, so that there's something to draw even round a single moment.
pub fn window_around(span: Span) -> Span {
  margin = max(60, span.length() / 50)
  Span { start: max(0, span.start - margin), end: min(day_length, span.end + margin) }
}

const tick_minutes = [1, 2, 5, 10, 15, 30, 60, 120, 180]
const most_ticks = 9

// Returns the round times at which to label the axis.
pub fn ticks_in(window: Span) -> List<Second> {
  minutes = tick_minutes.first_where(it => it * 60 * most_ticks >= window.length())
    else panic("nine ticks of three hours cover a day")
  gap = minutes * 60
  var ticks = List<Second>()
  for time in window.start.ceil_div(gap) * gap..window.end by gap { ticks.push(time) }
  ticks
}
