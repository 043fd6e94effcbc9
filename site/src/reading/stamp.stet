// Reads the time that a line or a cell begins with, in the ways that logs and clerks write it.
import time
import unicode
import ../rules/clock { Second, noon }

// `date` is "" if there's none. It may not show which number is the month, so its parts stay in the
// order that they were written.
pub data Stamp {
  date: Text,
  time: Second,
  says_am_or_pm: Bool,
  // Whether `time` is twelve hours after what's written, for no reason but that it's early.
  is_taken_for_afternoon: Bool,
  is_utc: Bool,
}

const digits = ascii_set("0123456789")
const closers = ascii_set(" ])\"")
const zones = ["UTC", "GMT", "EST", "EDT", "CST", "CDT", "MST", "MDT", "PST", "PDT"]

const months: List<Text> = [
  "jan", "feb", "mar", "apr", "may", "jun", "jul", "aug", "sep", "oct", "nov", "dec",
]

const weekdays: List<Text> = ["mon", "tue", "wed", "thu", "fri", "sat", "sun"]

// Returns the stamp and the text after it.
pub fn read_stamp(text: Str) -> (Stamp, Str)? {
  (before, some(after_hour)) = text.cut(':') else return none
  (prefix, hour_text) = unicode.split_suffix_where(before, c => c.is_digit())
  date = try date_in(prefix)
  (minute, after_minute) = try sixtieths(after_hour)
  (second, after_second) = if after_minute.strip_prefix(":") is some(rest) {
    try sixtieths(rest)
  } else {
    (0, after_minute)
  }

  // An offset that isn't UTC's is dropped from a time such as 2027-01-08T09:05:00-05:00.
  after_time = without_fraction(after_second)
  drops_offset = prefix.ends_with("T") and after_utc_mark(after_time) is none
  (is_pm, rest) =
    read_am_or_pm(if drops_offset { after_time.trim_start_chars(iso_tail) } else { after_time })
  hour = try hour_of_day(hour_text, is_pm)
  after_mark = after_utc_mark(rest)
  stamp = Stamp {
    date,
    time: try Second.of(hour * 3600 + minute * 60 + second),
    says_am_or_pm: is_pm is not none,
    is_taken_for_afternoon: is_pm is none and hour != hour_text.to_int(),
    is_utc: after_mark is not none,
  }

  (stamp, without_zone(after_mark else rest))
}

// Reads a cell that has a date, with or without a time.
pub fn read_date(cell: Str) -> Text? {
  date = read_stamp(cell)?.0.date else (try date_in(cell))
  is_real = months.any(month => date.contains(month)) or not dates_after(date, 0).is_empty()
  if is_real { date } else { none }
}

// Returns "" if nothing comes before the time, and none if what comes before it isn't a date.
fn date_in(prefix: Str) -> Text? {
  words = unicode.split_where(prefix.trim_suffix("T"), c => not unicode.is_word_char(c))
  var parts = List<Text>()
  for word in words {
    if word.is_empty() { continue }
    if word.to_int() is some(number) {
      parts.push("{number}")
    } else {
      short = word.first_chars(3).lower_ascii()
      if not months.has(short) and not weekdays.has(short) { return none }
      parts.push(short)
    }
  }

  if parts.size is 1 | 2 { none } else { parts.join("/") }
}

// Whether two stamps' dates could be one day. Two texts may each have their own way to write it, so
// the numbers can come in any order, and one may leave out the year or the whole date.
pub fn could_be_same_day(one: Str, other: Str) -> Bool {
  (ones, others) = (numbers_in(one), numbers_in(other))
  is_among(ones, others) or is_among(others, ones)
}

fn numbers_in(date: Str) -> List<Int> {
  date.split_text("/").filter_map(part => (try number_for(part)) % 100)
}

fn number_for(part: Str) -> Int? { part.to_int() else ((try months.find(part)) + 1) }

fn is_among(some_of: [Int], all: [Int]) -> Bool {
  some_of.all(number => some_of.count(it => it == number) <= all.count(it => it == number))
}

// Returns a stamp's date some days later, written in the same way. There's one for each day that it
// could be, with the month first before the day first.
pub fn dates_after(date: Str, days: Int) -> List<Text> {
  parts = date.split_text("/").map(part => Text(part))
  [first, second, third] =
    List.filled_by(parts.size, at => at).filter(at => not weekdays.has(parts[at])) else return []
  orders: List<(Int, Int, Int)> = if parts[first].size == 4 {
    [(first, second, third)]
  } else {
    [(third, first, second), (third, second, first)]
  }

  orders.filter_map(((year_at, month_at, day_at)) => {
    year = try parts[year_at].to_int()
    century = if year < 100 { 2000 } else { 0 }
    day = try time.Date.of(
      century + year,
      try number_for(parts[month_at]),
      try parts[day_at].to_int(),
    )
    later = try day.plus_days(days)
    var written =
      parts.map(part => if weekdays.has(part) { weekdays[later.weekday() - 1] } else { part })
    written[year_at] = "{later.year - century}"
    written[month_at] = if months.has(parts[month_at]) {
      months[later.month - 1]
    } else {
      "{later.month}"
    }

    written[day_at] = "{later.day}"
    written.join("/")
  })
}

// Reads the two digits of a minute or a second.
fn sixtieths(text: Str) -> (Int, Str)? {
  (number, rest) = unicode.split_prefix_where(text, c => c.is_digit())
  value = try number.to_int()
  if number.size == 2 and value < 60 { (value, rest) } else { none }
}

fn without_fraction(text: Str) -> Str {
  fraction = text.strip_prefix(".") else return text
  fraction.trim_start_chars(digits)
}

const iso_tail = ascii_set("0123456789.:+-Z")

// If what follows a time marks it as UTC, this returns the text after the mark. "GMT-5" doesn't.
fn after_utc_mark(text: Str) -> Str? {
  marked = text.trim_start().trim_prefix("(")
  (word, after_word) = unicode.split_prefix_where(marked, unicode.is_letter)
  (offset, rest) = split_offset(after_word)
  is_zero = offset.bytes.all(byte => byte is not '1'..='9')

  // After a space, "Z" could begin a name, and "+00" a phone number.
  is_attached = marked.size == text.size
  is_mark = match word.upper_ascii() {
    "UTC" | "GMT" => is_zero
    "Z" => offset.is_empty() and (is_attached or rest.is_empty() or rest[0] is ']' | ')')
    "" => is_zero and offset.starts_with("+") and (is_attached or offset.size >= "+0000".size)
    else => false
  }

  if is_mark { rest } else { none }
}

// Returns any offset that the text begins with, such as "+00:00", and the rest.
fn split_offset(text: Str) -> (Str, Str) {
  if text.size < 2 or text[0] is not '+' | '-' or not text[1].is_digit() { return ("", text) }
  rest = text[1..].trim_start_chars(offset_digits)
  (text[..text.size - rest.size], rest)
}

const offset_digits = ascii_set("0123456789:")

// Returns whether the time says PM, or none if it says neither.
fn read_am_or_pm(text: Str) -> (Bool?, Str) {
  (word, rest) =
    unicode.split_prefix_where(text.trim_start(), c => unicode.is_letter(c) or c == '.')
  match word.replace(".", "").lower_ascii() {
    "am" => (false, rest)
    "pm" => (true, rest)
    else => (none, text)
  }
}

fn hour_of_day(written: Str, is_pm: Bool?) -> Int? {
  hour = try written.to_int()
  if written.size > 2 or hour > 23 { return none }
  match is_pm {
    // 1:30 is in the afternoon, unless it's written 01:30.
    none => if written.size == 1 and is_too_early_for_court(hour) { hour + 12 } else { hour }
    some(true) => hour % 12 + 12
    some(false) => if hour > 12 { none } else { hour % 12 }
  }
}

pub fn is_too_early_for_court(hour: Int) -> Bool { 1 <= hour <= 6 }

fn without_zone(text: Str) -> Str {
  (word, rest) = unicode.split_prefix_where(text.trim_start(), unicode.is_letter)
  (if zones.any(zone => zone == word) { rest } else { text }).trim_start_chars(closers)
}
