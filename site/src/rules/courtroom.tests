import ./clock { Second }
import ./court { Role }

fn span(start: Second, end: Second) -> Span { Span { start, end } }

// Case a is called twice. Al is expected at a and b, and Bo at a case that wasn't called.
fn times(person_id: Text, extent: Extent) -> List<Text> {
  cases: List<Case> = [
    Case { id: "a", number: "A", title: "", calls: [span(10, 20), span(50, 60)] },
    Case { id: "b", number: "B", title: "", calls: [span(20, 30)] },
    Case { id: "c", number: "C", title: "", calls: [span(30, 40)] },
  ]

  people = [("al", ["a", "b"]), ("bo", ["x", "y"])].map(((id, case_ids)) => {
    Person { id, name: id, roles: case_ids.map(it => Role { case_id: it, title: "" }), aliases: [] }
  })

  visits = visits_for([Entry { person_id, name: "", extent }], people, cases)
  expect visits.all(it => it.person_id == person_id)
  times_in_courtroom(visits, person_id).map(it => "{it.start}-{it.end}")
}

expect times("al", :whole_case("a", "A")) == ["10-20", "50-60"]
expect times("al", :all_cases) == ["10-20", "50-60", "20-30"]
expect times("al", :between(span(5, 35))) == ["5-35"]

test "an entry with no row puts nobody in the courtroom" {
  expect times("al", :whole_case(each("c", "x"), "")).is_empty()
  expect times(each("bo", "cy"), each(Extent.all_cases, Extent.between(span(5, 35)))).is_empty()
}
