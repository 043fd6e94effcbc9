// What the clerk has added by hand to one session's sheets.
import ./reading/lines { on_one_line }
import ./rules/court { Case, Person }
import ./rules/courtroom { Entry, is_on_sheet }
import ./signing { Signatures }

// As in an Entry, the name and the number are kept to say what a note was, should it lose its row.
pub data Note { person_id: Text, name: Text, case_id: Text, number: Text, text: Text }

pub data Paperwork {
  entries: List<Entry> = [],
  notes: List<Note> = [],
  signatures: Signatures = Signatures(),
}

pub spec fn adds_entries(before: Paperwork, after: Paperwork) -> Bool {
  after.notes == before.notes and every entry in before.entries { after.entries.has(entry) }
}

pub fn Paperwork.record(edit self, entry: Entry) {
  claim @entries.has(entry) and adds_entries(old self, self)

  if not @entries.has(entry) { @entries.push(entry) }
}

pub fn Paperwork.remove_entry(edit self, entry: Entry) { @entries.retain(it => it != entry) }

pub fn Note.is_on(self, person_id: Text, case_id: Text) -> Bool {
  @person_id == person_id and @case_id == case_id
}

// Replaces the row's note, or removes it if the new one is blank.
pub fn Paperwork.set_note(edit self, note: Note) {
  @notes.retain(it => not it.is_on(note.person_id, note.case_id))
  text = on_one_line(note.text)
  if not text.is_empty() { @notes.push(Note { ..note, text }) }
}

// Where both have a note on a row, or a signature on a sheet, the newer one's is kept.
pub fn Paperwork.take_in(edit self, newer: Paperwork) {
  for entry in newer.entries { @record(entry) }
  for note in newer.notes { @set_note(note) }
  @signatures.take_in(newer.signatures)
}

// Something that an edit to the calls or the list has left without its row.
pub type Stray = entry(Entry) | note(Note)

// A note, or an entry for a whole case, needs that case's row. Any other entry needs any of theirs.
pub spec fn has_all_its_rows(paperwork: Paperwork, people: [Person], cases: [Case]) -> Bool {
  (every entry in paperwork.entries {
    any case in cases {
      is_on_sheet(entry.person_id, case, people) and match entry.extent {
        :whole_case(id, _) => id == case.id
        :all_cases | :between(_) => true
      }
    }
  })
    and every note in paperwork.notes {
      any case in cases {
        case.id == note.case_id and is_on_sheet(note.person_id, case, people)
      }
    }
}

pub fn Paperwork.strays(self, people: [Person], cases: [Case]) -> List<Stray> {
  claim result.is_empty() == has_all_its_rows(self, people, cases)

  entries = @entries.filter(entry => not cases.any(case => entry.has_row_at(case, people)))
  notes = @notes.filter(note => {
    not cases.any(case => case.id == note.case_id and is_on_sheet(note.person_id, case, people))
  })

  entries.map(it => Stray.entry(it)) + notes.map(it => Stray.note(it))
}

pub fn Paperwork.remove_stray(edit self, stray: Stray) {
  match stray {
    :entry(entry) => @remove_entry(entry)
    :note(note) => @notes.retain(it => it != note)
  }
}
