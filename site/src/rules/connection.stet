// One device's time on the call, from when it joined until it left.
import ./clock { Span, hull }
import ./presence { Stay }

pub data Connection {
  // This stays the same when other callers' lines change, so a decision can refer to it.
  key id: Text = "",
  // Its screen names, in the order that it used them.
  names: List<Text>,
  email: Text = "",
  stays: List<Stay>,
  // Whether the log stops before it says that this connection left.
  is_left_open: Bool = false,
  // Whether this might be either of two devices that had one name, until one of them took another.
  is_mixed_up: Bool = false,
}

pub fn Connection.label(self) -> Text {
  names = @names.join(" → ") + if @is_mixed_up { " (before a rename)" } else { "" }
  if @email.is_empty() { names } else { "{names} <{@email}>" }
}

pub fn Connection.span(self) -> Span {
  hull(@stays.map(stay => stay.span)) else panic("every connection has a stay")
}
