// The first stage, where the clerk pastes the three texts and sees how they were read.
import icons { Icon }
import uploads
import extra/code_view
import widgets/dialog
import widgets/toasts
import ../reading/lines
import ../session { Source }
import ../state
import ./findings { Findings }
import ./welcome { Welcome }

table hint_for(source: Source) -> Str {
  :log    => "A line for each event, or a participant report with its heading row."
  :docket => "Time, case number, title. With no end time, a case runs until the next call."
  :roster => "Name, role, cases (or “all”), then any phone numbers or screen names."
}

table sample_for(source: Source) -> Str {
  :log    => "09:01:12 Maria's iPhone joined the waiting room\n09:04:40 Maria's iPhone was admitted\n09:21:05 Maria's iPhone left"
  :docket => "9:05-9:21, 26-CV-0113, Hale v. Ortiz"
  :roster => "Maria Ortiz, Defendant, 26-CV-0113, (555) 010-4477"
}

pub view PasteStage() {
  if state.is_blank { <Welcome/> }
  <header class="lead">
    <hgroup>
      <h2>"Paste the session"</h2>
      <p>"It all stays in this browser. Nothing is sent anywhere."</p>
    </hgroup>
    <label class="session-title">
      "Heading for the sheets"
      <input
        placeholder="Court, department and date"
        value={state.title}
        on.input={state.set_title(value)}
      />
    </label>
  </header>
  <div class="sources">
    for source in Source.all { <SourceCard source={source}/> }
  </div>
}

view SourceCard(source: Source) {
  live text = state.text_of(source)
  live marks = marks_in(@text, state.session.findings_in(source))
  var draft = state.text_of(source)

  // The text also changes from outside the field, as when a line is set aside.
  task follow_text {
    restart on @text

    @draft = @text
  }

  <section class="card source source-{source.name}" aria-label="{source.label} panel">
    <header>
      <h3>{source.label}</h3>
      if not @text.is_blank() { <span class="badge count">{count_for(source)}</span> }
      <uploads.FileButton
        class="ghost small end"
        aria-label="Open a file for {source.label}"
        accept=".txt,.csv,.tsv,.log"
        multiple={false}
        on.files={open_file(source, value)}
      >
        <Icon name={icons.folder_open}/>"Open"
      </uploads.FileButton>
    </header>
    <small class="muted">{hint_for(source)}</small>
    <uploads.DropZone on.files={open_file(source, value)}>
      <code_view.CodeField
        aria-label={source.label}
        placeholder={sample_for(source)}
        marks={@marks}
        value={edit @draft}
        on.input={state.set_text(source, value)}
      />
    </uploads.DropZone>
    <Findings source={source}/>
  </section>
}

fn count_for(source: Source) -> Text {
  match source {
    :log => state.session.connections.size.with_noun("connection", "connections")
    :docket => state.session.cases.size.with_noun("case", "cases")
    :roster => state.session.people.size.with_noun("person", "people")
  }
}

fn marks_in(text: Str, findings: [lines.Finding]) -> List<code_view.Mark> {
  all_lines = text.lines()
  findings.filter(it => it.severity != :note).filter_map(finding => {
    code_view.Mark { line: finding.line, start: 0, end: (try all_lines.get(finding.line - 1)).size }
  })
}

action open_file(source: Source, files: List<File>) {
  queue if running

  file = files.first() else return
  name = Files.name(file)
  bytes = await Files.read_bytes(file)
  text = (if bytes is some(all) { lines.decode(all) } else { none }) else return toasts.show(
    "{name} isn't a text file. Save it as CSV UTF-8, and try again.",
    kind: :error,
  )

  if state.text_of(source).is_blank()
      or await dialog.confirm("Replace this text with {name}?", accept: "Replace") {
    state.set_text(source, text)
  }
}
