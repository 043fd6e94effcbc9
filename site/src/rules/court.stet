// The cases that were called, and the people who were expected at them.
import unicode
import ./clock { Span }

// A case that was passed and called again has several calls.
pub data Case { key id: Text, number: Text, title: Text, calls: List<Span> }

// A `case_id` of none stands for every case, as for the judge.
pub data Role { case_id: Text?, title: Text }

// `aliases` are the phone numbers, addresses and screen names that the clerk knows them by.
pub data Person { key id: Text, name: Text, roles: List<Role>, aliases: List<Text> }

pub fn Role.applies_to(self, case: Case) -> Bool { @case_id is none or @case_id == case.id }

pub fn Person.is_expected_at(self, case: Case) -> Bool {
  claim result == any role in @roles { role.case_id is none or role.case_id == case.id }

  @roles.any(role => role.applies_to(case))
}

pub fn Person.role_at(self, case: Case) -> Text {
  role_text(@roles.filter(role => role.applies_to(case)))
}

pub fn role_text(roles: [Role]) -> Text {
  distinct(roles.map(role => role.title).filter(title => not title.is_empty())).join(", ")
}

pub fn distinct(texts: [Text]) -> List<Text> { texts.group_by(text => text).keys() }

// Two spellings of a name or a case number have the same id if they only differ in their capitals,
// their spacing or their punctuation.
pub fn id_of(name: Str) -> Text {
  words = unicode
    .split_where(unicode.name_key(name), c => not unicode.is_word_char(c))
    .map(word => Text(word))
  words.filter(word => not word.is_empty()).join(" ")
}

// Returns the nearest thing to a name that its id still holds.
pub fn name_from(id: Str) -> Text { id.words().map(word => capitalized(word)).join(" ") }

fn capitalized(word: Str) -> Text {
  initial = word.first_chars(1)
  "{unicode.upper(initial)}{word.trim_prefix(initial)}"
}

expect name_from(id_of("élan de la CRUZ-rey")) == "Élan De La Cruz Rey"
expect id_of(" 26-CV 0113") == id_of("26 cv-0113")
expect id_of("1-23") != id_of("12-3")
