// The clerk's word that someone was in the courtroom, where the log can't see them.
import ./clock { Span }
import ./court { Case, Person }
import ./presence { is_during }

// The first two have no times of their own, so that they follow the calls.
pub type Extent = whole_case(id: Text, number: Text) | all_cases | between(span: Span)

// The name and the case's number are kept to say what an entry was, should it lose its row.
pub data Entry { person_id: Text, name: Text, extent: Extent }

// A time that an entry puts a person in the courtroom.
pub data Visit { person_id: Text, span: Span }

// Whether the person has a row on the case's sheet.
pub fn is_on_sheet(person_id: Text, case: Case, people: [Person]) -> Bool {
  claim result == any person in people { person.id == person_id and person.is_expected_at(case) }

  people.any(person => person.id == person_id and person.is_expected_at(case))
}

// Whether the entry belongs on the case's sheet.
pub fn Entry.has_row_at(self, case: Case, people: [Person]) -> Bool {
  if @extent is :whole_case(id, _) and id != case.id { return false }
  is_on_sheet(@person_id, case, people)
}

// Whether an entry is about this second. It only counts while it has a row.
spec fn holds(entry: Entry, people: [Person], cases: [Case], second: Int) -> Bool {
  any case in cases {
    is_on_sheet(entry.person_id, case, people) and match entry.extent {
      :whole_case(id, _) => id == case.id and is_during(case.calls, second)
      :all_cases => is_during(case.calls, second)
      :between(span) => span.start <= second < span.end
    }
  }
}

// Whether the clerk has put the person in the courtroom at this second.
pub spec fn is_recorded(
  entries: [Entry],
  people: [Person],
  cases: [Case],
  person_id: Text,
  second: Int,
) -> Bool {
  any entry in entries {
    entry.person_id == person_id and holds(entry, people, cases, second)
  }
}

pub spec fn is_in_courtroom(visits: [Visit], person_id: Text, second: Int) -> Bool {
  any visit in visits {
    visit.person_id == person_id and visit.span.start <= second < visit.span.end
  }
}

pub fn visits_for(entries: [Entry], people: [Person], cases: [Case]) -> List<Visit> {
  claim every person_id: Text {
    every second: Int {
      is_in_courtroom(result, person_id, second)
        == is_recorded(entries, people, cases, person_id, second)
    }
  }

  var visits = List<Visit>()
  for entry in entries {
    added = entry.spans(people, cases).map(span => Visit { person_id: entry.person_id, span })
    visits.append(added)
  }

  visits
}

fn Entry.spans(self, people: [Person], cases: [Case]) -> List<Span> {
  claim every second: Int {
    is_during(result, second) == holds(self, people, cases, second)
  }

  theirs = cases.filter(case => @has_row_at(case, people))
  if @extent is :between(span) and not theirs.is_empty() { return [span] }
  theirs.flat_map(case => case.calls)
}

pub fn times_in_courtroom(visits: [Visit], person_id: Text) -> List<Span> {
  claim every second: Int {
    is_during(result, second) == is_in_courtroom(visits, person_id, second)
  }

  visits.filter(it => it.person_id == person_id).map(it => it.span)
}
