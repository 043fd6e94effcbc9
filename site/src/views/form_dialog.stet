// A dialog with one short form, which stays open to say why if it's refused.
import widgets/dialog

pub view FormDialog(
  title: Str,
  accept: Str,
  refusal: Text? = none,
  children: view(),
  on.accept,
  on.close,
) {
  <dialog.Dialog class="form-dialog" aria-label={title} on.close={on.close()}>
    <form on.submit={on.accept()}>
      <h2>{title}</h2>
      children()
      if refusal is some(reason) { <p class="alert danger refusal" role="alert">{reason}</p> }
      <footer>
        <button type="button" on.click={on.close()}>"Close"</button>
        <button class="primary">{accept}</button>
      </footer>
    </form>
  </dialog.Dialog>
}
