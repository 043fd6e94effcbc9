// Returns what each of the two takers leaves, where they look for "left".
fn left_by_each(text: Str) -> (Text, Text) {
  var as_phrase = text, as_aside = text
  _ = take_phrase(edit as_phrase, "left")
  _ = take_aside_words(edit as_aside, "left")
  (as_phrase, as_aside)
}

test left_by_each {
  "Bo LEFT "  => ("Bo ", "Bo ")
  "Bo cleft"  => ("Bo cleft", "Bo cleft")
  "Bo-left"   => ("Bo-left", "Bo-")
  "Bo [left"  => ("Bo [left", "Bo [")
  "Bo left (" => ("Bo ", "Bo left (")
}

expect without_joints("Bo joined, and has been") == "Bo joined"
expect ends_in_conjunction("Bo joined and was ") and not ends_in_conjunction("Bo was still ")
