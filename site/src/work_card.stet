// A card of work for the workshop, which is one break's calls or one visit.
import icons { Icon }
import ../../src/forecast { ShotLabel }

// `children` is an <li> for each part. A view around each would slow a sheet of thousands.
pub view WorkCard(heading: view(), children: view(), ...article) {
  <article class="card stack" ...>
    heading()
    <ul>children()</ul>
  </article>
}

// The shot that the work has to come before.
pub view ShotAhead(shot: ShotLabel) {
  <a class="slate" href="/shots/{shot.id}">{shot.code}</a>
  <span>{shot.title}</span>
}

// The shot that the work has to wait for, or if there's none, the button that records it.
pub view WorkTime(
  waits_for: ShotLabel?,
  may_record: Bool,
  button_label: Str,
  icon: icons.Drawing,
  on.record,
) {
  if waits_for is some(shot) {
    <span class="status">"After {shot.code}"</span>
  } else {
    <span class="status success">"Free now"</span>
    if may_record {
      <button class="small" aria-label={button_label} on.click={await on.record()}>
        <Icon name={icon}/>"Record"
      </button>
    }
  }
}
