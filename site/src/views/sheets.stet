// The last stage: every case's sheet, beside an index that shows which of them need a look.
import browser
import icons { Icon }
import ../exports { spreadsheet }
import ../paper { Paper }
import ../state
import ../wording { and_list }
import ./case_sheet { CaseSheet }
import ./nothing_yet { NothingYet }

pub view SheetsStage() {
  live left_out = state.session.people.filter(person => {
    not state.session.cases.any(case => person.is_expected_at(case))
  })

  if state.sheets.is_empty() {
    <NothingYet title="No sheets yet" button="Paste the case calls">
      "There's a sheet for each case, once you've pasted the times when they were called."
    </NothingYet>
    return
  }

  <header class="lead screen-only">
    <hgroup>
      <h2>"Appearance sheets"</h2>
      <p>
        "Use a row's buttons to record someone in the courtroom, or to add a note. "
        "A sheet is a draft until you sign it, and each prints on its own page."
      </p>
    </hgroup>
    <div class="row">
      <button on.click={download()}><Icon name={icons.download}/>"Download CSV"</button>
      <button class="primary" on.click={Window.print()}><Icon name={icons.printer}/>"Print"</button>
    </div>
  </header>
  if not @left_out.is_empty() {
    <p class="alert warning left-out screen-only">
      "On no sheet, since no case of theirs was called: {and_list(@left_out.map(it => it.name))}."
    </p>
  }
  <div class="desk">
    <nav class="index screen-only" aria-label="Cases">
      for i, paper in state.papers {
        <button class="plain" on.click={Window.scroll_to("sheet-{i}")}>
          <b>{paper.title_or_number()}</b>
          <small>{paper.heard}</small>
          <Flags paper={paper}/>
        </button>
      }
    </nav>
    <div class="papers">
      for i, paper in state.papers {
        <div id="sheet-{i}" class="paper"><CaseSheet paper={paper}/></div>
      }
    </div>
  </div>
}

fn download() {
  Files.download(File([spreadsheet(state.papers, state.paperwork.signatures)], "appearances.csv"))
}

view Flags(paper: Paper) {
  live waiting = paper.rows.count(it => it.was_kept_waiting)
  live unresolved = paper.rows.count(it => it.status == :unresolved)
  live absent = paper.rows.count(it => it.status == :absent)

  <span class="flags">
    match state.paperwork.signatures.standing_of(paper) {
      :signed(_) => <span class="badge success signed"><Icon name={icons.check}/>"Signed"</span>
      :changed => <span class="badge warning changed">"Changed since signed"</span>
      :draft => {}
    }
    if @waiting > 0 { <span class="badge warning">"{@waiting} kept waiting"</span> }
    if @unresolved > 0 {
      <span class="badge primary">"{@unresolved} unresolved"</span>
    }
    if @absent > 0 { <span class="badge danger">"{@absent} absent"</span> }
  </span>
}
