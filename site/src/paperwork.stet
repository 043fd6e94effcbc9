// What the clerk has added by hand to one session's sheets.
import ./reading/lines { on_one_line }
import ./rules/courtroom { Entry }

// As in an Entry, the name and the number are kept to say what a note was, should it lose its row.
pub data Note { person_id: Text, name: Text, case_id: Text, number: Text, text: Text }

pub data Paperwork { entries: List<Entry> = [], notes: List<Note> = [] }

pub fn Paperwork.record(edit self, entry: Entry) {
  if not @entries.has(entry) { @entries.push(entry) }
}

pub fn Paperwork.remove_entry(edit self, entry: Entry) { @entries.retain(it => it != entry) }

pub fn Note.is_on(self, person_id: Text, case_id: Text) -> Bool {
  @person_id == person_id and @case_id == case_id
}

// Replaces the row's note, or removes it if the new one is blank.
pub fn Paperwork.set_note(edit self, note: Note) {
  @notes.retain(it => not it.is_on(note.person_id, note.case_id))
  text = on_one_line(note.text)
  if not text.is_empty() { @notes.push(Note { ..note, text }) }
}
