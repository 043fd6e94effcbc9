// One case's draft appearance sheet.
import fields
import icons { Icon }
import extra/data_table { column }
import widgets/toasts
import ../exports { minute_entry }
import ../rules/clock { length_text }
import ../rules/court { Person }
import ../rules/sheet { Appearance, Sheet, Status }
import ../state
import ../wording { Caution }
import ./courtroom_form { CourtroomForm }
import ./strip { Legend, Strip }

// What the table can sort by.
data Row { id: Text, name: Text, status: Status, attending: Int }
Row is fields.Fields

table tone_of(status: Status) -> Literal {
  :present or :present_with_dropouts        => "success"
  :partly_present or :dropped_out or :stuck => "warning"
  :unresolved                               => "primary"
  :absent                                   => "danger"
}

pub view CaseSheet(sheet: Sheet) {
  live onlookers = wording.onlookers(sheet.case, state.session.people, state.callers)
  var recording_for: Person? = none

  <article class="sheet card" aria-label="Sheet for {sheet.case.number}">
    <header>
      <hgroup>
        if not state.title.is_blank() { <p class="court">{state.title}</p> }
        <h3>
          {if sheet.case.title.is_empty() { sheet.case.number } else { sheet.case.title }}
        </h3>
        <p class="called">"Case {sheet.case.number} · Heard {wording.calls_text(sheet.case)}"</p>
      </hgroup>
      <span class="stamp">"Draft"</span>
    </header>
    for i, caution in wording.cautions(sheet) key i { <Notice caution={caution}/> }
    <Appearances sheet={sheet} on.record={@recording_for = value}/>
    if not @onlookers.is_empty() {
      <p class="onlookers"><b>"Also in the hearing: "</b>{@onlookers.join(", ")}</p>
    }
    <footer>
      <Legend has_courtroom={sheet.appearances.any(it => it.tally.courtroom > 0)}/>
      <button
        class="small ghost screen-only"
        aria-label="Copy {sheet.case.number} as text"
        on.click={copy_sheet(sheet)}
      >
        <Icon name={icons.clipboard}/>"Copy as text"
      </button>
    </footer>
    <p class="signature">"Checked by"</p>
  </article>
  if @recording_for is some(person) {
    <CourtroomForm person={person} case={sheet.case} on.close={@recording_for = none}/>
  }
}

action copy_sheet(sheet: Sheet) {
  queue if running

  if await Clipboard.write(minute_entry(sheet, state.title, state.callers)) {
    toasts.show("The sheet for {sheet.case.number} was copied.", kind: :success)
  } else {
    toasts.show("This browser wouldn't copy it. Print it or download it instead.", kind: :error)
  }
}

view Notice(caution: Caution) {
  <div
    class="notice"
    class.kept-waiting={caution.concern == :kept_waiting}
    class.set-aside={caution.concern == :set_aside}
  >
    <Icon
      name={match caution.concern {
        :kept_waiting => icons.door_closed
        :covered => icons.landmark
        :unidentified => icons.phone
        else => icons.file_text
      }}
    />
    <p>{caution.text}</p>
    if caution.concern == :unidentified {
      <button class="small screen-only" on.click={state.go_to(:identify)}>"Identify"</button>
    } else if caution.concern == :doubt {
      <button class="small screen-only" on.click={state.go_to(:paste)}>"Check the text"</button>
    }
  </div>
}

view Appearances(sheet: Sheet, on.record: Person) {
  live rows = sheet.appearances.map(it => {
    Row { id: it.person.id, name: it.person.name, status: it.status, attending: it.tally.attending }
  })

  live columns = [
    column("name", "Participant", cell_class: "wrap"),
    column("status", "Appearance"),
    column("attending", "Attended"),
    column("course", "During the case", cell_class: "wrap", has_data: false),
  ]
  live table = data_table.table(@rows, row => row.id, @columns, data_table.Query {
    page_size: max(@rows.size, 1),
  })

  <data_table.Table
    table={@table}
    label="Appearances in {sheet.case.number}"
    empty="Nobody on your list is expected at this case."
  >
    view cell(row, field) {
      appearance = sheet.appearances.first_where(it => it.person.id == row.id) else return
      match field {
        "name" => <Participant appearance={appearance} sheet={sheet}/>
        "status" => <span
          class="badge verdict {tone_of(row.status)}"
          class.waited={appearance.was_kept_waiting()}
        >
          {row.status.label}
        </span>
        "attending" => <span class="attended">{length_text(row.attending)}</span>
        else => <div class="course-cell">
          <Course appearance={appearance}/>
          <div class="row-controls screen-only">
            <button
              class="small ghost icon"
              aria-label="{row.name} in the courtroom, {sheet.case.number}"
              data-tip="In the courtroom"
              on.click={on.record(appearance.person)}
            >
              <Icon name={icons.landmark}/>
            </button>
          </div>
        </div>
      }
    }
  </data_table.Table>
}

view Participant(appearance: Appearance, sheet: Sheet) {
  live devices = wording.devices_of(appearance.person, sheet.case, state.callers)

  <div class="who">
    <b>{appearance.person.name}</b>
    <small>{appearance.person.role_at(sheet.case)}</small>
    if not @devices.is_empty() and @devices != [appearance.person.name] {
      <small class="devices">"As {wording.and_list(@devices.map(label => "“{label}”"))}"</small>
    }
  </div>
}

view Course(appearance: Appearance) {
  <div class="course">
    <Strip stretches={appearance.stretches}/>
    for i, remark in wording.remarks_on(appearance, state.callers) key i {
      <small class="remark">{remark}</small>
    }
  </div>
}
