// Takes known words off the end of a line. It has all the punctuation and the joining words that
// sentences.stet, verbs.stet and asides.stet go by.
import unicode

// These only ever part one word or cell from the next. The sets below differ in which of the marks
// that a screen name can have they add: brackets, hyphens and full stops.
const gaps = ascii_set(" \t,;:|\"")

// A name keeps them all, as in "(555) 010-4477" and "Al B.".
const name_edges = gaps

// A sentence loses a dash after its time, and its full stop. It keeps its brackets for a reason
// such as "(network error)".
pub const sentence_edges = ascii_set_where(c => gaps.has(c) or c is '-' | '.')

// A verb or a place may be in round brackets, as in "joined (waiting room)". After a hyphen it may
// be part of a name, so "Ortiz-left" is no leave.
pub const phrase_edges = ascii_set_where(c => gaps.has(c) or c is '(' | ')')

// An aside moves nobody, so it can be set off more freely, as in "Ortiz-muted" and "joined
// [muted]."
const aside_openers = ascii_set_where(c => gaps.has(c) or c is '-' | '(' | '[')
pub const aside_closers = ascii_set(" \t\".)]")

// One of these may have a whole clause before it, as in "was muted, left". A space isn't enough.
pub const clause_ends = ascii_set(",;([-")

const spaces = ascii_set(" ")

// Takes off a verb, a place or the like, whatever `phrase_edges` are around it.
pub fn take_phrase(edit rest: Str, phrases: Str) -> Bool {
  take_ending(edit rest, phrases, phrase_edges, phrase_edges)
}

// Takes off some of an aside's words. Only spaces may follow them, so "left (audio)" is a leave
// with its reason, and isn't read as the aside "left audio".
pub fn take_aside_words(edit rest: Str, phrases: Str) -> Bool {
  take_ending(edit rest, phrases, aside_openers, spaces)
}

// Takes off the first of the phrases that the text ends with, in any capitals. They have commas
// between them. It has to follow one of the `openers` or begin the text, and `closers` may follow
// it.
fn take_ending(edit rest: Str, phrases: Str, openers: AsciiSet, closers: AsciiSet) -> Bool {
  lower = rest.trim_end_chars(closers).lower_ascii()
  for phrase in phrases.split(',') {
    before = lower.strip_suffix(phrase) else continue
    if before.bytes.last() is some(byte) and not openers.has(byte) { continue }
    rest = rest[..before.size]
    return true
  }

  false
}

// Only a conjunction shows that another clause comes before a verb, since "Bo was admitted" has
// just one. Any of the joints may lead up to an aside, as in "joined and is still muted".
const conjunctions = "and,then,but"
const auxiliaries = "has been,has,was,is"
const joints = "{conjunctions},{auxiliaries},been,got,now,still,remains,with,while"
const after_name = "{auxiliaries},is still"

// Whether the words before a verb end as "Bo joined and was" does.
pub fn ends_in_conjunction(before: Str) -> Bool {
  var rest = before
  _ = take_phrase(edit rest, auxiliaries)
  take_phrase(edit rest, conjunctions)
}

// Takes off all that joins a clause to the next, as in ", and was".
pub fn without_joints(text: Str) -> Str {
  var rest = without_openers(text)
  while take_aside_words(edit rest, joints) { rest = without_openers(rest) }

  rest
}

pub fn without_openers(text: Str) -> Str {
  text.trim_end_chars(aside_openers).trim_suffix("–").trim_suffix("—").trim_end_chars(aside_openers)
}

// Returns the screen name that's left once a verb has been taken off.
pub fn name_in(text: Str) -> Text {
  var rest = text
  _ = take_phrase(edit rest, after_name)
  name = unicode.words(rest.trim_chars(name_edges)).map(word => Text(word)).join(" ")
  name.trim_suffix(" -").trim_suffix(" –").trim_suffix(" —")
}
