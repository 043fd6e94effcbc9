// Draws stretches of time as a bar, and says what its colors mean.
import ../rules/clock { length_text }
import ../rules/presence { Presence, Stretch }
import ../wording { presence_label }

data Piece { stretch: Stretch, left: F64, width: F64 }

// The stretches are laid end to end. With `is_plain`, the bar only shows when there's a connection.
pub view Strip(stretches: List<Stretch>, is_plain: Bool = false) {
  <div class="strip" class.plain-bars={is_plain} aria-hidden="true">
    for i, piece in pieces_of(stretches) key i {
      Stretch { span, presence } = piece.stretch
      what = if is_plain { "Connected" } else { presence_label(presence) }
      <span
        class="mark mark-{presence.name}"
        style.left="{piece.left}%"
        style.width="{piece.width}%"
        data-tip="{what} {span.text()} ({length_text(span.length())})"
      ></span>
    }
  </div>
}

fn pieces_of(stretches: [Stretch]) -> List<Piece> {
  total = stretches.sum(it => Int(it.span.length()))
  var pieces = List<Piece>(), before = 0
  for stretch in stretches {
    length = stretch.span.length()
    if stretch.presence != :away {
      pieces.push(Piece { stretch, left: percent(before, total), width: percent(length, total) })
    }

    before += length
  }

  pieces
}

pub fn percent(part: Int, whole: Int) -> F64 { 100.0 * F64(part) / F64(whole) }

pub view Legend(dropout_limit: Str, has_courtroom: Bool = false) {
  <ul class="legend">
    for presence in Presence.all.filter(it => has_courtroom or it != :courtroom) {
      <li>
        <span class="mark mark-{presence.name}"></span>
        {presence_label(presence)} if presence == :dropout { ", up to {dropout_limit}" }
      </li>
    }
  </ul>
}
