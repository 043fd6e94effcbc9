// Signing a sheet off. A signature keeps the whole paper that was signed, and only stands for that.
import json { Json }
import ./paper { Paper }
import ./reading/lines { on_one_line }
import ./wording { Caution, and_list }

pub data Signature { name: Text, paper: Paper }

// A sheet that has `changed` since it was signed is a draft again.
pub type Standing = draft | changed | signed(by: Text)

// There's at most one for each case's id.
pub type Signatures { by_case: Map<Text, Signature> = Map() }
pub Signatures is Json

pub fn Signatures.new() -> Signatures { Signatures {} }

// A signature stands just while the sheet reads as it did.
pub fn Signatures.standing_of(self, paper: Paper) -> Standing {
  claim match result {
    :draft => not @by_case.has(paper.case_id)
    :changed => @by_case.get(paper.case_id) is some(made) and made.paper != paper
    :signed(name) => @by_case.get(paper.case_id) == Signature { name, paper }
  }

  made = @by_case.get(paper.case_id) else return :draft
  if made.paper == paper { :signed(made.name) } else { :changed }
}

// Returns the reason why the sheet can't be signed, if there is one.
pub fn refusal_to_sign(paper: Paper, name: Str, open_lines: Int) -> Text? {
  claim (result is none)
    == (open_lines <= 0
      and not on_one_line(name).is_empty()
      and every row in paper.rows { row.status != :unresolved })

  if open_lines > 0 {
    return "This sheet can't be signed with {open_lines.with_noun("line", "lines")} still open under Paste."
  }

  unresolved = paper.rows.filter(it => it.status == :unresolved).map(it => it.name)
  if not unresolved.is_empty() {
    verb = if unresolved.size == 1 { "is" } else { "are" }
    return "This sheet can't be signed while {and_list(unresolved)} {verb} Unresolved."
  }

  if on_one_line(name).is_empty() { "Type your name to sign." } else { none }
}

// Does nothing if there's a reason to refuse.
pub fn Signatures.sign(edit self, paper: Paper, name: Str, open_lines: Int) {
  claim if refusal_to_sign(paper, name, open_lines) is none {
    @standing_of(paper) == :signed(on_one_line(name))
  } else {
    identical(self, old self)
  }

  // The harm is a name on words that weren't signed. However this sheet changes, it only shows as
  // signed with the words that it has now.
  claim if refusal_to_sign(paper, name, open_lines) is none {
    every later: Paper {
      if later.case_id == paper.case_id and @standing_of(later) is :signed(_) { later == paper }
    }
  }

  claim every other: Paper {
    other.case_id == paper.case_id or @standing_of(other) == (old self).standing_of(other)
  }

  if refusal_to_sign(paper, name, open_lines) is none {
    @by_case[paper.case_id] = Signature { name: on_one_line(name), paper }
  }
}

pub fn Signatures.withdraw(edit self, case_id: Text) {
  claim every paper: Paper {
    @standing_of(paper)
      == if paper.case_id == case_id { :draft } else { (old self).standing_of(paper) }
  }

  _ = @by_case.swap_remove(case_id)
}

pub fn Signatures.take_in(edit self, newer: Signatures) {
  for case_id, made in newer.by_case { @by_case[case_id] = made }
}

pub fn Standing.signer(self) -> Text? {
  if self is :signed(name) { name } else { none }
}

// A sheet keeps its cautions when it's signed, and gains one if it then changes.
pub fn cautions_on(paper: Paper, standing: Standing) -> List<Caution> {
  if standing != :changed { return paper.cautions }
  [Caution { concern: :changed, text: "This sheet has changed since it was signed." }]
    + paper.cautions
}
