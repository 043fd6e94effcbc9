// What the readers had to say about one text, with a button wherever one click can settle it.
import icons { Icon }
import ../devices { Device }
import ../paperwork { Stray }
import ../reading/lines { Finding }
import ../rules/clock { Second, time_text }
import ../session { Source }
import ../state
import ../wording { extent_text, move_text }
import ./clock_form { ClockForm }

// The wrong file can have thousands of unread lines, and the first few are enough to show that.
const most_shown = 6

pub view Findings(source: Source) {
  live findings = state.session.findings_in(source)
    .filter(it => it.severity != :in_utc)
    .sorted_by(it => it.severity == :note)
  live unread = @findings.filter(it => it.severity == :unread).map(it => it.line)
  var shows_all = false

  <ul class="findings" tabindex="-1">
    if source == :log { <CourtClock/> }
    for i, finding in @findings key i {
      if i < most_shown or @shows_all { <FindingRow source={source} finding={finding}/> }
    }
    if source == :log and state.session.assumed_end() is some(end) { <EarlyStop end={end}/> }
    if source == :roster {
      for i, stray in state.paperwork.strays(state.session.people, state.session.cases) key i {
        <StrayRow stray={stray}/>
      }
      for device in state.devices { <DeviceQuestion device={device}/> }
    }
    if @findings.size > most_shown {
      <li class="row">
        <button class="small ghost" on.click={@shows_all = not @shows_all}>
          if @shows_all { "Show fewer" } else { "Show all {@findings.size}" }
        </button>
        if @unread.size > 1 {
          <button class="small ghost" on.click={state.set_aside(source, @unread)}>
            "Set aside {@unread.size} unread lines"
          </button>
        }
      </li>
    }
  </ul>
}

// This stays once it's answered, so that the answer can be changed.
view CourtClock() {
  live question = state.session.findings_in(:log).first_where(it => it.severity == :in_utc)?.message

  text = @question else (state.session.caveats.moved_by.map(it => move_text(it)) else return)

  <li class="finding" class.open={@question is not none}>
    <Icon name={if @question is none { icons.info } else { icons.triangle_alert }}/>
    <p>{text}</p>
    <ClockForm
      key={state.minutes_ahead}
      answer={state.minutes_ahead}
      on.answer={state.set_clock(value)}
    />
  </li>
}

view EarlyStop(end: Second) {
  live can_confirm = state.session.end_to_confirm() == end

  <li class="finding open">
    <Icon name={icons.triangle_alert}/>
    <p>
      "The log stops while people are still connected. They're counted until the last case ends."
      if not @can_confirm {
        " Paste the rest of it, or end it with a line such as “{time_text(end)} Meeting ended” if nobody else came or left."
      }
    </p>
    if @can_confirm {
      <div class="row">
        <Settle on.press={state.end_meeting(end)}>
          "Nobody else came or left before {time_text(end)}"
        </Settle>
      </div>
    }
  </li>
}

view StrayRow(stray: Stray) {
  live what = match stray {
    :entry(entry) => "entry that puts {entry.name} in the courtroom {extent_text(entry.extent)}"
    :note(note) => "note “{note.text}” on {note.name} in {note.number}"
  }

  <li class="finding open">
    <Icon name={icons.triangle_alert}/>
    <p>"Your {@what} has lost its row. Mend the list or the calls, or remove it."</p>
    <div class="row">
      <Settle aria-label="Remove the {@what}" on.press={state.remove_stray(stray)}>"Remove"</Settle>
    </div>
  </li>
}

view DeviceQuestion(device: Device) {
  question = device.question() else return

  <li class="finding open">
    <Icon name={icons.triangle_alert}/>
    <p>"{question} Check who has it under Identify."</p>
    <div class="row"><KeepButton device={device}/></div>
  </li>
}

pub view KeepButton(device: Device) {
  <Settle aria-label="Keep {device.label} as it is" on.press={state.keep(device)}>
    "Keep it as it is"
  </Settle>
}

view FindingRow(source: Source, finding: Finding) {
  <li class="finding" class.open={finding.severity != :note}>
    <Icon name={if finding.severity == :note { icons.info } else { icons.triangle_alert }}/>
    <p><b>"Line {finding.line}: "</b>{finding.message}</p>
    match finding.severity {
      :unread => <div class="row">
        <Settle
          aria-label="Set aside line {finding.line}"
          on.press={state.set_aside(source, [finding.line])}
        >
          "Set aside"
        </Settle>
      </div>
      :which_device => <div class="row">
        <Settle on.press={state.answer(finding.line, :same_device)}>"Same device"</Settle>
        <Settle on.press={state.answer(finding.line, :another_device)}>"Another device"</Settle>
      </div>
      :which_room => <div class="row">
        <Settle on.press={state.answer_room(finding.line, :waiting_room)}>"Waiting room"</Settle>
        <Settle on.press={state.answer_room(finding.line, :hearing)}>"Hearing"</Settle>
      </div>
      :in_utc | :note => {}
    }
  </li>
}

// Once a finding is settled the next takes its place, where a double click's second half would
// land.
view Settle(children: view(), on.press, ...button) {
  <button class="small" on.click={if event.click_count <= 1 { on.press() }} ...>
    children()
  </button>
}
