// Lets the clerk write, change or clear the note on one row of a sheet.
import ../paper { Paper, Row }
import ../paperwork { Note }
import ../state
import ./form_dialog { FormDialog }

pub view NoteForm(paper: Paper, row: Row, on.close) {
  var text = row.note

  fn save() {
    state.set_note(Note {
      person_id: row.person_id,
      name: row.name,
      case_id: paper.case_id,
      number: paper.number,
      text: @text,
    })

    on.close()
  }

  <FormDialog title="Note on {row.name}" accept="Save" on.accept={save()} on.close={on.close()}>
    <label>
      "Note"
      <input aria-label="Note" autofocus value={edit @text}/>
      <small>
        "It goes on the sheet for {paper.number}, and changes no status. Clear it to remove it."
      </small>
    </label>
  </FormDialog>
}
