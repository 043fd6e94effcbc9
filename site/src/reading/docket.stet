// Reads the times when cases were called, from lines such as "9:05-9:20, 26-CV-0113, Hale v.
// Ortiz".
import unicode
import ../rules/clock { Second, Span, noon, time_text }
import ../rules/court { Case, id_of }
import ./lines { Finding, Line, Unreadable, lines_of, on_one_line }
import ./stamp { Stamp, could_be_same_day, read_stamp }

pub data Docket { cases: List<Case>, findings: List<Finding> }

data Call { line: Line, date: Text, start: Second, end: Second?, number: Text, title: Text }

const separators = ascii_set(",|\t")
const padding = ascii_set(",|\t -:\"")

// A call with no end runs until the next one, and the last of the day until `log_end`. If the
// log has no date, the first call that has one gives the session's.
pub fn read_docket(text: Str, log_end: Second?, log_date: Str = "") -> Docket {
  var calls = List<Call>(), findings = List<Finding>(), date = Text(log_date)
  for index, line in lines_of(text) {
    if index == 0 and is_heading(line) { continue }
    call = read_call(line) catch e {
      findings.push(line.unread(e.reason))
      continue
    }

    if date.is_empty() { date = call.date }
    if could_be_same_day(call.date, date) {
      calls.push(call)
    } else {
      findings.push(line.unread("This is from another day than the log, or the calls above it."))
    }
  }

  calls.sort_by(call => call.start)
  var cases = Map<Text, Case>()
  for call in calls {
    next_start = calls.first_where(other => other.start > call.start)?.start
    end = call.end else (next_start else (log_end else call.start))
    if end <= call.start {
      findings.push(
        call.line.unread("This call needs an end time, since the log stops before it ends.")
      )
      continue
    }

    if next_start is some(next) and next < end {
      findings.push(call.line.note("This runs past the next call, at {time_text(next)}."))
    }

    id = id_of(call.number)
    edit case = cases.get_or_insert(id, Case { id, number: call.number, title: "", calls: [] })
    case.calls.push(Span { start: call.start, end })
    if case.title.is_empty() { case.title = call.title }
  }

  Docket { cases: cases.values(), findings: findings.sorted_by(finding => finding.line) }
}

fn is_heading(line: Line) -> Bool {
  id_of(line.text).cut(' ').0 is "time" | "start" | "called" and not line.text.has(':')
}

fn read_call(line: Line) -> Call {
  (first, after_start) = read_time(line.text)
    else fail Unreadable { reason: "Begin with the time, as in “9:05-9:20, 26-CV-0113”." }
  var start = first.time, end: Second? = none, rest = after_start
  if read_time(without_dash(after_start)) is some((last, after_end)) {
    (start, end, rest) = (start_of_range(first, last), last.time, after_end)
    if last.time <= start {
      fail Unreadable { reason: "This call has to end after it starts." }
    }
  }

  (number, title) = split_number(without_dash(rest))
  if id_of(number).is_empty() {
    fail Unreadable { reason: "Put the case number after the time." }
  }

  for word in number.words() {
    if word.has(':') and not has_number_at_colon(word) {
      fail Unreadable { reason: "“{word}” isn't a time or a case number." }
    }
  }

  Call { line, date: first.date, start, end, number, title }
}

fn read_time(text: Str) -> (Stamp, Str)? {
  if has_number_at_colon(text) { none } else { read_stamp(text) }
}

// Whether the text's first colon is in a case's number, such as "2:26-cv-00127" or "2:26-00127".
fn has_number_at_colon(text: Str) -> Bool {
  (_, some(after_colon)) = text.cut(':') else return false
  word = after_colon.cut_in(separators).0.cut(' ').0
  (_, after_year) = unicode.split_prefix_where(word, c => c.is_digit())
  (kind, after_kind) = unicode.split_prefix_where(after_year.trim_prefix("-"), unicode.is_letter)
  (serial, _) = unicode.split_prefix_where(after_kind.trim_prefix("-"), c => c.is_digit())
  is_time = word.has(':') or kind.lower_ascii() is "am" | "pm"
  not is_time and serial.size >= if kind.is_empty() { "00127".size } else { 1 }
}

// Reads a start and an end that are each written as a call's are.
pub fn read_span(from: Str, until: Str, log_date: Str) -> Span {
  claim if succeeds { result.start < result.end }

  (first, last) = (read_lone_time(from, log_date), read_lone_time(until, log_date))
  start = start_of_range(first, last)
  if last.time <= start {
    fail Unreadable { reason: "The end has to be after the start." }
  }

  Span { start, end: last.time }
}

fn read_lone_time(text: Str, log_date: Str) -> Stamp {
  plain = on_one_line(text)
  if read_stamp(plain) is some((stamp, rest)) and rest.is_blank() {
    if could_be_same_day(stamp.date, log_date) { return stamp }
    fail Unreadable { reason: "“{text}” is from another day than the log." }
  }

  fail Unreadable { reason: "Write each time as in the calls, such as 9:05 or 1:30 PM." }
}

fn without_dash(text: Str) -> Str {
  bare = text.trim_start_chars(padding).trim_prefix("–").trim_prefix("—").trim_prefix("to ")
  bare.trim_start_chars(padding)
}

// In "7:00-7:30 PM", both times are in the evening.
fn start_of_range(first: Stamp, last: Stamp) -> Second {
  if not first.says_am_or_pm and last.says_am_or_pm and first.time + noon < last.time {
    first.time + noon
  } else {
    first.time
  }
}

// A number such as "2026 CV 113" runs to its last word with a digit, before any comma and any "v."
// of the title. One such as "26-CV-0113" is whole already, unless a comma shows that there's more.
// A lone letter is part of it too, if nothing else comes before the comma or the line's end.
fn split_number(text: Str) -> (Text, Str) {
  (cell, after_cell) = text.cut_in(separators)
  words = cell.words().list()
  first = words.first() else return ("", "")
  title_at = words.find_where(word => word is "v" | "v." | "vs" | "vs." | "re") else words.size
  last = words[..title_at].find_last_where(word => word.bytes.any(byte => byte.is_digit())) else 0
  has_letter = last == words.size - 2 and is_lone_letter(words[last + 1])
  fills_cell = after_cell is not none and (last == words.size - 1 or has_letter)
  is_whole = first.to_int() is none and first[first.size - 1].is_digit()
  count = if is_whole and not fills_cell { 1 } else { last + 1 }
  taken = if has_letter and count == last + 1 { words[..] } else { words[..count] }

  var title = text
  for word in taken { title = title.trim_start().trim_prefix(word) }
  (taken.join(" ").trim_chars(padding), without_dash(title).trim_end_chars(padding))
}

fn is_lone_letter(word: Str) -> Bool { id_of(word).char_list() is [c] and unicode.is_letter(c) }
