// The page's frame.
import icons { Icon }
import widgets/dialog
import widgets/tabs
import widgets/toasts
import widgets/tooltips
import ./state { Stage }
import ./views/identify { IdentifyStage }
import ./views/paste { PasteStage }
import ./views/sheets { SheetsStage }
import ./views/timeline { TimelineStage }

// The clerk's work is never erased without a yes.
claim before state.erase() { dialog.confirm returned true }

view Page() {
  <header id="top" class="masthead screen-only">
    <h1><Icon name={icons.scale}/>"Appearances"</h1>
    <p class="wide-only">"From a video hearing's log to who was present"</p>
    if not state.is_blank { <button on.click={start_over()}>"Start over"</button> }
  </header>
  <nav class="stages screen-only">
    <tabs.Tabs
      id="stages"
      aria-label="Stages"
      items={Stage.all}
      selected={state.stage}
      on.select={state.go_to(value)}
    >
      view label(stage) { <StageLabel stage={stage}/> }
    </tabs.Tabs>
  </nav>
  <main>
    <tabs.Panel id="stages" class="stage">
      match state.stage {
        :paste => <PasteStage/>
        :identify => <IdentifyStage/>
        :timeline => <TimelineStage/>
        :sheets => <SheetsStage/>
      }
      if Stage.all.get(Int(state.stage) + 1) is some(next) and not state.is_blank {
        <footer class="screen-only">
          <button class="primary" on.click={state.go_to(next)}>
            "Next: {next.label}"<Icon name={icons.arrow_right}/>
          </button>
        </footer>
      }
    </tabs.Panel>
  </main>
  <tooltips.Tooltips/>
  <dialog.ConfirmDialog/>
  <toasts.ToastList/>
}

view StageLabel(stage: Stage) {
  <span class="step" aria-hidden="true">"{Int(stage) + 1}"</span>
  <span class="stage-name">{stage.label}</span>
  if to_do_at(stage) is some(to_do) { <span class="badge warning to-do">{to_do}</span> }
}

fn to_do_at(stage: Stage) -> Text? {
  (count, what) = match stage {
    :paste => (state.open_lines, "to check")
    :identify => (state.devices.count(it => it.is_unresolved()), "unknown")
    :timeline => return none
    :sheets =>
      (state.sheets.sum(it => it.appearances.count(row => row.was_kept_waiting())), "kept waiting")
  }

  if count > 0 { "{count} {what}" } else { none }
}

action start_over() {
  skip if running

  detail = "The log, the lists, and your decisions, entries, notes and signatures will be erased from this browser."
  if await dialog.confirm(
    "Start over?",
    detail: detail,
    accept: "Erase it all",
    is_destructive: true,
  ) {
    state.erase()
  }
}
