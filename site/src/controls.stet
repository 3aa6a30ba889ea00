// Small pieces that many screens use.
import icons { Icon }
import widgets/menus

// An input and its label. If what's typed is refused, Stet puts the reason after the label, inside
// the div.
pub view Field(label: Str, hint: Str = "", ...input) {
  <div class="field">
    <label>{label} <input .../></label>
    if not hint.is_empty() { <small class="muted">{hint}</small> }
  </div>
}

pub view IconButton(label: Str, icon: icons.Drawing, ...button) {
  <button type="button" class="ghost icon" aria-label={label} data-tip={label} ...>
    <Icon name={icon}/>
  </button>
}

// The less usual things to do with `subject`.
pub view MoreMenu(subject: Str, children: view()) {
  <menus.Menu class="ghost icon" aria-label="More for {subject}">
    view label() { <Icon name={icons.ellipsis}/> }
    children()
  </menus.Menu>
}
