// Finds the words at the end of a line that move nobody, such as "muted" or "audio connected".
import unicode
import ./phrases { aside_closers, take_aside_words, without_joints, without_openers }

const gestures = "self-muted,auto-muted,automatically muted,muted,unmuted,raised hand,lowered hand"
const media = "audio and video,video and audio,mic and camera,audio/video,computer audio,phone audio,audio,video,camera,microphone,mic"

// These follow a medium, as in "video was turned off".
const states = "connected,disconnected,reconnected,joined,rejoined,left,dropped,started,stopped,enabled,disabled,muted,unmuted,turned,on,off,connection,lost,failed,timed out,is,was,has,been,not,now"

// These come before one, as in "connected to audio".
const switches = "connected,disconnected,reconnected,joined,rejoined,left,started,stopped,enabled,disabled,muted,unmuted,turned on,turned off,lost"

// Returns what comes before the asides that the text ends with, or none if it ends with none.
// `names` are the screen names so far, since one of them may end in a word such as "Video".
pub fn before_asides(text: Str, names: Set<Text>) -> Str? {
  var rest = try before_aside(text, names)
  while before_aside(without_joints(rest), names) is some(before) { rest = before }

  without_openers(rest).trim_suffix("'s").trim_suffix("’s")
}

fn before_aside(text: Str, names: Set<Text>) -> Str? {
  var rest = text.trim_end_chars(aside_closers)
  if before_media(rest, names) is some(before) { return before }
  if take_aside_words(edit rest, gestures) { rest } else { none }
}

fn before_media(text: Str, names: Set<Text>) -> Str? {
  var rest = text
  while take_aside_words(edit rest, states) {}
  with_medium = rest.trim_end()
  if not take_aside_words(edit rest, media) { return none }
  (medium, state) = (with_medium[rest.size..], text[with_medium.size..].trim())

  // "Courtroom Video joined" is about a device.
  looks_like_name = rest.chars.any(c => unicode.is_letter(c)) and medium[0] is 'A'..='Z'
  if names.has(with_medium.trim()) or looks_like_name and is_coming_or_going(state) { return none }

  _ = take_aside_words(edit rest, "their,his,her,the")
  if state.is_empty() {
    _ = take_aside_words(edit rest, "to,from")
    if not take_aside_words(edit rest, switches) { return none }
  } else {
    _ = take_aside_words(edit rest, "turned")
  }

  if without_openers(rest).is_empty() { none } else { rest }
}

fn is_coming_or_going(words: Str) -> Bool {
  var rest = words
  take_aside_words(edit rest, "joined,rejoined,left")
}
