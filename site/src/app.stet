// The page's frame.
import icons { Icon }
import widgets/dialog
import widgets/toasts
import ./state
import ./views/paste { PasteStage }

// The clerk's work is never erased without a yes.
claim before state.erase() { dialog.confirm returned true }

view Page() {
  <header class="masthead screen-only">
    <h1><Icon name={icons.scale}/>"Appearances"</h1>
    <p class="wide-only">"From a video hearing's log to who was present"</p>
    if state.is_blank {
      <button on.click={state.load_example()}>"Load the example"</button>
    } else {
      <button on.click={start_over()}>"Start over"</button>
    }
  </header>
  <main class="stage"><PasteStage/></main>
  <dialog.ConfirmDialog/>
  <toasts.ToastList/>
}

action start_over() {
  skip if running

  detail = "The log, the lists and your decisions will be erased from this browser."
  if await dialog.confirm(
    "Start over?",
    detail: detail,
    accept: "Erase it all",
    is_destructive: true,
  ) {
    state.erase()
  }
}
