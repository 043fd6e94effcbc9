// What a stage shows until the text that it needs has been pasted.
import ../state

pub view NothingYet(title: Str, button: Str, children: view()) {
  <div class="empty card">
    <h2>{title}</h2>
    <p>children()</p>
    <button on.click={state.go_to(:paste)}>{button}</button>
  </div>
}
