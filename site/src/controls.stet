// Small pieces that many screens use.
import icons { Icon }
import widgets/dialog
import widgets/menus

// A form that `edits` has to have a key, so that it starts afresh for another record. This is for
// one that's never given another.
pub const only_record = 1

// An input and its label. If what's typed is refused, Stet puts the reason after the label, inside
// the div.
pub view Field(label: Str, hint: Str = "", ...input) {
  <div class="field">
    <label>{label} <input .../></label>
    if not hint.is_empty() { <small class="muted">{hint}</small> }
  </div>
}

pub view IconButton(label: Str, icon: icons.Drawing, ...button) {
  <button type="button" class="ghost icon" aria-label={label} data-tip={label} ...>
    <Icon name={icon}/>
  </button>
}

// The less usual things to do with `subject`.
pub view MoreMenu(subject: Str, children: view()) {
  <menus.Menu class="ghost icon" aria-label="More for {subject}">
    view label() { <Icon name={icons.ellipsis}/> }
    children()
  </menus.Menu>
}

// A click outside doesn't close it, since that would lose what was typed.
pub view FormDialog(title: Str, children: view(), on.close) {
  <dialog.AlertDialog class="form-dialog" aria-label={title} on.close={on.close()}>
    <h2>{title}</h2>
    children()
  </dialog.AlertDialog>
}

pub view FormButtons(submit: Str, on.cancel) {
  <footer>
    <button type="button" on.click={on.cancel()}>"Cancel"</button>
    <button class="primary">{submit}</button>
  </footer>
}

pub view Empty(icon: icons.Drawing, title: Str, children: view()) {
  <div class="empty">
    <Icon name={icon}/>
    <h3>{title}</h3>
    <p>children()</p>
  </div>
}
