// A dialog with one short form, which stays open to say why if it's refused.
import widgets/dialog

pub view FormDialog(
  title: Str,
  accept: Str,
  refusal: Text? = none,
  children: view(),
  on.accept,
  on.close,
) {
  // The look prints an open dialog in place of the page, and it's the sheets that are wanted.
  task close_to_print {
    await Window.wait_for(["beforeprint"])
    await on.close()
  }

  <dialog.Dialog aria-label={title} on.close={on.close()}>
    <form on.submit={on.accept()}>
      <h2>{title}</h2>
      children()
      if refusal is some(reason) { <p class="alert danger refusal" role="alert">{reason}</p> }
      <footer>
        <button type="button" on.click={on.close()}>"Close"</button>
        <button class="primary">{accept}</button>
      </footer>
    </form>
  </dialog.Dialog>
}
