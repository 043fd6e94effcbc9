// Reads the time that a line or a cell begins with, in the ways that logs and clerks write it.
import unicode
import ../rules/clock { Second, noon }

// `date` is "" if there's none. It's only ever compared with another, so its parts stay in the
// order that they were written.
pub data Stamp { date: Text, time: Second, says_am_or_pm: Bool }

const digits = ascii_set("0123456789")
const closers = ascii_set(" ])\"")
const zones = ["UTC", "GMT", "EST", "EDT", "CST", "CDT", "MST", "MDT", "PST", "PDT"]
const date_words = "jan feb mar apr may jun jul aug sep oct nov dec mon tue wed thu fri sat sun"

// Returns the stamp and the text after it.
pub fn read_stamp(text: Str) -> (Stamp, Str)? {
  (before, some(after_hour)) = text.cut(':') else return none
  (prefix, hour_text) = unicode.split_suffix_where(before, c => c.is_digit())
  date = try date_in(prefix)
  (minute, after_minute) = try sixtieths(after_hour)
  (second, after_second) = if after_minute.strip_prefix(":") is some(rest) {
    try sixtieths(rest)
  } else {
    (0, after_minute)
  }

  is_iso = prefix.ends_with("T")
  (is_pm, rest) = read_am_or_pm(without_fraction(after_second, is_iso))
  hour = try hour_of_day(hour_text, is_pm)
  time = try Second.of(hour * 3600 + minute * 60 + second)
  (Stamp { date, time, says_am_or_pm: is_pm is not none }, without_zone(rest))
}

// Returns "" if nothing comes before the time, and none if what comes before it isn't a date.
fn date_in(prefix: Str) -> Text? {
  words = unicode.split_where(prefix.trim_suffix("T"), c => not unicode.is_word_char(c))
  var parts = List<Text>()
  for word in words {
    if word.is_empty() { continue }
    if word.to_int() is some(number) {
      parts.push("{number}")
    } else {
      short = word.first_chars(3).lower_ascii()
      if not date_words.words().any(known => known == short) { return none }
      parts.push(short)
    }
  }

  if parts.size is 1 | 2 { none } else { parts.join("/") }
}

// Whether two stamps' dates could be one day. Two texts may each have their own way to write it, so
// the numbers can come in any order, and one may leave out the year or the whole date.
pub fn could_be_same_day(one: Str, other: Str) -> Bool {
  (ones, others) = (numbers_in(one), numbers_in(other))
  is_among(ones, others) or is_among(others, ones)
}

fn numbers_in(date: Str) -> List<Int> {
  months = date_words.words().list().first_items(12)
  date.split_text("/").filter_map(part => {
    if part.to_int() is some(number) { number % 100 } else { (try months.find(part)) + 1 }
  })
}

fn is_among(some_of: [Int], all: [Int]) -> Bool {
  some_of.all(number => some_of.count(it => it == number) <= all.count(it => it == number))
}

// Reads the two digits of a minute or a second.
fn sixtieths(text: Str) -> (Int, Str)? {
  (number, rest) = unicode.split_prefix_where(text, c => c.is_digit())
  value = try number.to_int()
  if number.size == 2 and value < 60 { (value, rest) } else { none }
}

// Drops a fraction of a second, and the offset of a time such as 2027-01-08T09:05:00-05:00.
fn without_fraction(text: Str, is_iso: Bool) -> Str {
  if is_iso { return text.trim_start_chars(iso_tail) }
  fraction = text.strip_prefix(".") else return text
  fraction.trim_start_chars(digits)
}

const iso_tail = ascii_set("0123456789.:+-Z")

// Returns whether the time says PM, or none if it says neither.
fn read_am_or_pm(text: Str) -> (Bool?, Str) {
  (word, rest) =
    unicode.split_prefix_where(text.trim_start(), c => unicode.is_letter(c) or c == '.')
  match word.replace(".", "").lower_ascii() {
    "am" => (false, rest)
    "pm" => (true, rest)
    else => (none, text)
  }
}

fn hour_of_day(written: Str, is_pm: Bool?) -> Int? {
  hour = try written.to_int()
  if written.size > 2 or hour > 23 { return none }
  match is_pm {
    // No court sits at 1:30 in the morning, so that's the afternoon unless it's written 01:30.
    none => if written.size == 1 and 1 <= hour <= 6 { hour + 12 } else { hour }
    some(true) => hour % 12 + 12
    some(false) => if hour > 12 { none } else { hour % 12 }
  }
}

fn without_zone(text: Str) -> Str {
  (word, rest) = unicode.split_prefix_where(text.trim_start(), unicode.is_letter)
  (if zones.any(zone => zone == word) { rest } else { text }).trim_start_chars(closers)
}
