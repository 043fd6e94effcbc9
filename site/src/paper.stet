// All that a sheet says. The screen, the printout, the copied text and the CSV are each drawn from
// this and from nothing else, so two papers that are equal read the same in every form.
import ./paperwork { Note }
import ./rules/court { Person }
import ./rules/linking { Caller }
import ./rules/presence { Stretch }
import ./rules/sheet { Appearance, Sheet, Status, Tally }
import ./wording { Caution, calls_text, cautions, devices_of, onlookers, remarks_on }

pub data Row {
  person_id: Text,
  name: Text,
  role: Text,
  devices: List<Text>,
  status: Status,
  was_kept_waiting: Bool,
  tally: Tally,
  stretches: List<Stretch>,
  remarks: List<Text>,
  note: Text,
}

pub data Paper {
  key case_id: Text,
  heading: Text,
  number: Text,
  title: Text,
  heard: Text,
  cautions: List<Caution>,
  rows: List<Row>,
  onlookers: List<Text>,
  // As the legend gives it.
  dropout_limit: Text,
}

pub fn write_up(
  sheet: Sheet,
  heading: Str,
  dropout_limit: Str,
  people: [Person],
  callers: [Caller],
  notes: [Note],
) -> Paper {
  // No row, figure or caution is lost or changed on the way.
  claim result.case_id == sheet.case.id and result.cautions == cautions(sheet)
  claim result.rows.size == sheet.appearances.size and every i, row in result.rows {
    appearance = sheet.appearances[i]
    row.name == appearance.person.name
      and row.status == appearance.status
      and row.was_kept_waiting == appearance.was_kept_waiting()
      and row.tally == appearance.tally
      and row.stretches == appearance.stretches
  }

  Paper {
    case_id: sheet.case.id,
    heading: heading.trim(),
    number: sheet.case.number,
    title: sheet.case.title,
    heard: calls_text(sheet.case),
    cautions: cautions(sheet),
    rows: sheet.appearances.map(it => row_for(it, sheet, callers, notes)),
    onlookers: onlookers(sheet.case, people, callers),
    dropout_limit,
  }
}

fn row_for(appearance: Appearance, sheet: Sheet, callers: [Caller], notes: [Note]) -> Row {
  person = appearance.person
  Row {
    person_id: person.id,
    name: person.name,
    role: person.role_at(sheet.case),
    devices: devices_of(person, sheet.case, callers),
    status: appearance.status,
    was_kept_waiting: appearance.was_kept_waiting(),
    tally: appearance.tally,
    stretches: appearance.stretches,
    remarks: remarks_on(appearance, callers),
    note: notes.first_where(it => it.is_on(person.id, sheet.case.id))?.text else "",
  }
}

pub fn Paper.title_or_number(self) -> Text {
  if @title.is_empty() { @number } else { @title }
}
