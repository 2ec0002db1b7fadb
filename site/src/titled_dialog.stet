import icons { Icon }
import widgets/dialog

// A dialog with a heading and a Close button.
pub view TitledDialog(title: Str, width_rem: Int, on.close, children: view()) {
  <dialog.Dialog
    aria-label={title}
    style.width="min({width_rem}rem, 100vw - 1.5rem)"
    on.close={on.close()}
  >
    <header class="dialog-top">
      <h2>{title}</h2>
      <button type="button" class="ghost icon" aria-label="Close" on.click={on.close()}>
        <Icon name={icons.x}/>
      </button>
    </header>
    children()
  </dialog.Dialog>
}
