// One case's appearance sheet, and the controls that finish it.
import fields
import icons { Icon }
import extra/data_table { column }
import widgets/toasts
import ../exports { minute_entry }
import ../paper { Paper, Row }
import ../rules/clock { length_text }
import ../rules/sheet { Status }
import ../signing { cautions_on }
import ../state
import ../wording { Caution }
import ./courtroom_form { CourtroomForm }
import ./note_form { NoteForm }
import ./person_form { PersonForm }
import ./sign_off { SignOff }
import ./strip { Legend, Strip }

// What the table can sort by.
data Sortable { id: Text, name: Text, status: Status, attending: Int }
Sortable is fields.Fields

table tone_of(status: Status) -> Literal {
  :present or :present_with_dropouts        => "success"
  :partly_present or :dropped_out or :stuck => "warning"
  :unresolved                               => "primary"
  :absent                                   => "danger"
}

type Form = courtroom(Row) | note(Row) | person

pub view CaseSheet(paper: Paper) {
  var form: Form? = none
  live standing = state.paperwork.signatures.standing_of(paper)

  <article class="sheet card" aria-label="Sheet for {paper.number}">
    <header>
      <hgroup>
        if not paper.heading.is_empty() { <p class="court">{paper.heading}</p> }
        <h3>{paper.title_or_number()}</h3>
        <p class="called">"Case {paper.number} · Heard {paper.heard}"</p>
      </hgroup>
      if @standing is not :signed(_) { <span class="stamp">"Draft"</span> }
    </header>
    for i, caution in cautions_on(paper, @standing) key i { <Notice caution={caution}/> }
    <Appearances paper={paper} on.open={@form = value}/>
    if not paper.onlookers.is_empty() {
      <p class="onlookers"><b>"Also in the hearing: "</b>{paper.onlookers.join(", ")}</p>
    }
    <footer>
      <Legend
        dropout_limit={paper.dropout_limit}
        has_courtroom={paper.rows.any(it => it.tally.courtroom > 0)}
      />
      <div class="row screen-only">
        <button
          class="small ghost"
          aria-label="Add a person to {paper.number}"
          on.click={@form = :person}
        >
          <Icon name={icons.user_plus}/>"Add a person"
        </button>
        <button
          class="small ghost"
          aria-label="Copy {paper.number} as text"
          on.click={copy_sheet(paper)}
        >
          <Icon name={icons.clipboard}/>"Copy as text"
        </button>
      </div>
    </footer>
    <SignOff paper={paper} standing={@standing}/>
  </article>
  match @form {
    some(:courtroom(row)) => <CourtroomForm paper={paper} row={row} on.close={@form = none}/>
    some(:note(row)) => <NoteForm paper={paper} row={row} on.close={@form = none}/>
    some(:person) => <PersonForm
      title="Add a person"
      case_ids={[paper.case_id]}
      on.close={@form = none}
    />
    none => {}
  }
}

action copy_sheet(paper: Paper) {
  queue if running

  if await Clipboard.write(minute_entry(paper, state.paperwork.signatures)) {
    toasts.show("The sheet for {paper.number} was copied.", kind: :success)
  } else {
    toasts.show("This browser wouldn't copy it. Print it or download it instead.", kind: :error)
  }
}

view Notice(caution: Caution) {
  <div
    class="notice"
    class.kept-waiting={caution.concern == :kept_waiting}
    class.set-aside={caution.concern == :set_aside}
  >
    <Icon
      name={match caution.concern {
        :kept_waiting => icons.door_closed
        :covered => icons.landmark
        :unidentified => icons.phone
        :changed => icons.pen_off
        else => icons.file_text
      }}
    />
    <p>{caution.text}</p>
    if caution.concern == :unidentified {
      <button class="small screen-only" on.click={state.go_to(:identify)}>"Identify"</button>
    } else if caution.concern == :doubt {
      <button class="small screen-only" on.click={state.go_to(:paste)}>"Check the text"</button>
    }
  </div>
}

view Appearances(paper: Paper, on.open: Form) {
  live rows = paper.rows.map(it => {
    Sortable { id: it.person_id, name: it.name, status: it.status, attending: it.tally.attending }
  })

  live columns = [
    column("name", "Participant", cell_class: "wrap"),
    column("status", "Appearance"),
    column("attending", "Attended"),
    column("course", "During the case", cell_class: "wrap", has_data: false),
  ]
  live table = data_table.table(@rows, row => row.id, @columns, data_table.Query {
    page_size: max(@rows.size, 1),
  })

  <data_table.Table
    table={@table}
    label="Appearances in {paper.number}"
    empty="Nobody on your list is expected at this case."
  >
    view cell(sortable, field) {
      row = paper.rows.first_where(it => it.person_id == sortable.id) else return
      match field {
        "name" => <Participant row={row}/>
        "status" => <span
          class="badge verdict {tone_of(row.status)}"
          class.waited={row.was_kept_waiting}
        >
          {row.status.label}
        </span>
        "attending" => <span class="attended">{length_text(row.tally.attending)}</span>
        else => <div class="course-cell">
          <Course row={row}/>
          <RowControls row={row} number={paper.number} on.open={on.open(value)}/>
        </div>
      }
    }
  </data_table.Table>
}

view RowControls(row: Row, number: Str, on.open: Form) {
  <div class="row-controls screen-only">
    <button
      class="small ghost icon"
      aria-label="{row.name} in the courtroom, {number}"
      data-tip="In the courtroom"
      on.click={on.open(:courtroom(row))}
    >
      <Icon name={icons.landmark}/>
    </button>
    <button
      class="small ghost icon"
      aria-label="Note on {row.name}, {number}"
      data-tip={if row.note.is_empty() { "Add a note" } else { "Edit the note" }}
      on.click={on.open(:note(row))}
    >
      <Icon name={icons.pencil}/>
    </button>
  </div>
}

view Participant(row: Row) {
  <div class="who">
    <b>{row.name}</b>
    <small>{row.role}</small>
    if not row.devices.is_empty() and row.devices != [row.name] {
      <small class="devices">"As {wording.and_list(row.devices.map(label => "“{label}”"))}"</small>
    }
  </div>
}

view Course(row: Row) {
  <div class="course">
    <Strip stretches={row.stretches}/>
    for i, remark in row.remarks key i {
      <small class="remark">{remark}</small>
    }
    if not row.note.is_empty() { <p class="note"><b>"Note: "</b>{row.note}</p> }
  </div>
}
