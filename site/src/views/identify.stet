// The second stage, where devices are linked to people.
import icons { Icon }
import ../devices { Device, held_back_by }
import ../rules/clock { hull }
import ../rules/linking { Caller }
import ../rules/matching { sure_clue }
import ../rules/presence { combine }
import ../rules/sheet { is_near }
import ../state
import ../wording { and_list }
import ./findings { KeepButton }
import ./nothing_yet { NothingYet }
import ./picker { Picker }
import ./strip { Legend, Strip }

// The lists go by what the page could match, so a device stays put when the clerk decides on it.
pub view IdentifyStage() {
  live unmatched = state.devices.filter(it => not state.matches.has(it.label))
  live matched = state.devices.filter(it => state.matches.has(it.label))
  live settled = state.devices.count(it => it.is_settled())

  if state.devices.is_empty() {
    <NothingYet title="No devices yet" button="Paste the log">
      "Once you've pasted a log, each name and number in it is listed here."
    </NothingYet>
    return
  }

  <header class="lead">
    <hgroup>
      <h2>"Link devices to people"</h2>
      <p>
        "A device is only linked for you by a full name, a whole phone number or a name from your list. "
        "Until you settle the others, nobody is marked absent from the cases that they called during."
      </p>
    </hgroup>
    <p class="progress" role="status">
      <progress aria-hidden="true" value={@settled} max={state.devices.size}></progress>
      "{@settled} of {state.devices.size} settled"
    </p>
  </header>
  <DeviceList title="For you to decide" devices={@unmatched}/>
  <DeviceList title="Matched for you" devices={@matched}/>
  <Legend dropout_limit={state.dropout_limit.label}/>
}

view DeviceList(title: Str, devices: List<Device>) {
  if not devices.is_empty() {
    <section aria-label={title}>
      <h3>{title}</h3>
      <ul class="devices card">
        for device in devices { <DeviceRow device={device}/> }
      </ul>
    </section>
  }
}

view DeviceRow(device: Device) {
  var wants_split = false
  live held_back = held_back_by(device.callers, state.sheets).map(it => it.name)
  live reason = sure_clue(device.callers[0].connection, state.session.profiles)

  <li class="device" class.unknown={not device.is_settled()}>
    <div class="facts">
      <h4>
        <Icon
          name={if device.is_settled() { icons.circle_check } else { icons.circle_question_mark }}
        />
        {device.label}
      </h4>
      <Sighting callers={device.callers}/>
      if device.callers[0].connection.is_mixed_up {
        <small class="twins">
          "Two devices had this name until one was renamed, and the log doesn't say which."
        </small>
      } else if device.has_overlaps() {
        <small class="twins">
          "Two devices had this name at once, and the log may not say which left first."
        </small>
      }
      if device.callers.any(it => state.decided.to_ask_again.has(it.connection.id)) {
        <small class="edited">
          "The log has changed since you decided, so say again who this is."
        </small>
      }
      if device.question() is some(question) {
        <small class="question">{question}</small>
        <div class="row"><KeepButton device={device}/></div>
      }
      if not @held_back.is_empty() {
        <small class="held-back">"Leaves {and_list(@held_back)} unresolved"</small>
      }
    </div>
    <div class="choice">
      if device.identity() is some(identity) and not @wants_split {
        <Picker label={device.label} callers={device.callers} identity={identity}/>
        if @reason is some(clue) and identity == :people([clue.person_id]) {
          <small class="reason">"Matched by {clue.reason.label}"</small>
        }
      } else {
        for i, caller in device.callers key caller.connection.id {
          <small class="part">"Connection {i + 1}, {caller.connection.span().text()}"</small>
          <Picker
            label="{device.label}, connection {i + 1}"
            callers={[caller]}
            identity={caller.identity}
            on.decide={@wants_split = true}
          />
        }
      }
      if device.callers.size > 1 and device.identity() is not none {
        <button class="link small split" on.click={@wants_split = not @wants_split}>
          if @wants_split {
            "Decide them together"
          } else {
            "Decide its {device.callers.size} connections separately"
          }
        </button>
      }
    </div>
  </li>
}

// When a device was on the call, against the whole session.
view Sighting(callers: List<Caller>) {
  live stays = callers.flat_map(it => it.connection.stays)
  live cases = state.session.cases.filter(case => is_near(@stays, case)).map(it => it.number)

  if state.session.span() is some(session_span) and hull(@stays.map(it => it.span)) is some(span) {
    <Strip stretches={combine(@stays, state.dropout_limit.seconds, [session_span])}/>
    <small class="when">
      "{span.text()}, during "
      if @cases.is_empty() {
        "no case"
      } else if @cases.size > 3 {
        "{@cases.size} cases"
      } else {
        {and_list(@cases)}
      }
    </small>
  }
}
