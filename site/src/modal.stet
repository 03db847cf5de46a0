// The frame that every dialog over the bog has.
import icons { Icon }
import widgets/dialog
import ./controls

pub view Modal(title: Str, class: Literal, on.close, children: view()) {
  <dialog.Dialog
    class={class}
    aria-label={title}
    on.close={on.close()}
    on.pointerdown={controls.press_dialog(event)}
  >
    <header>
      <h2>{title}</h2>
      <button class="ghost icon" aria-label="Close" on.click={on.close()}>
        <Icon name={icons.x}/>
      </button>
    </header>
    children()
  </dialog.Dialog>
}
