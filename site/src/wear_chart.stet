// A part's wear at the end of each of its shots, under a line at its allowance.
import icons { Icon }
import ../../src/forecast { Appearance, PartForecast }

// The chart is this many percent of the allowance high, which leaves room for a bar that goes over.
const ceiling = 125

// A hero may be in a thousand shots, and to draw them all for every part takes seconds.
const shots_at_once = 40

pub view WearChart(part: PartForecast) {
  var limit = shots_at_once
  live shown = min(@limit, part.coming.size)

  <div class="wear-chart">
    <ol aria-label="Projected wear of {part.name}">
      <li>
        <Bar carried={part.wear} added={0} allowance={part.allowance}/>
        <span class="code">"Now"</span>
        <span class="total">{part.wear.with_commas()}</span>
      </li>
      if part.on_set is some(appearance) {
        <ShotColumn appearance={appearance} allowance={part.allowance}/>
      }
      for appearance in part.coming[..@shown] key appearance.shot.id {
        if appearance.step.is_repaired_first {
          <li class="repair" data-tip="Repair before {appearance.shot.code}">
            <Icon name={icons.wrench}/>
            <span class="sr-only">"Repair"</span>
          </li>
        }
        <ShotColumn appearance={appearance} allowance={part.allowance}/>
      }
      if @shown < part.coming.size {
        <li class="more">
          <button
            class="small"
            aria-label="Later shots for {part.name}"
            on.click={@limit += shots_at_once}
          >
            "Later"
          </button>
        </li>
      }
    </ol>
  </div>
}

view ShotColumn(appearance: Appearance, allowance: Int) {
  live total = appearance.step.wear_at_end

  <li>
    <Bar carried={@total - appearance.frames} added={appearance.frames} allowance={allowance}/>
    <a class="code" href="/shots/{appearance.shot.id}">{appearance.shot.code}</a>
    <span class="total">{@total.with_commas()}</span>
  </li>
}

view Bar(carried: Int, added: Int, allowance: Int) {
  <div class="bar" class.over={carried + added > allowance}>
    <div class="whole" style.height="{height(carried + added, allowance)}%"></div>
    <div class="carried" style.height="{height(carried, allowance)}%"></div>
  </div>
}

fn height(wear: Int, allowance: Int) -> Int { min(100, wear * 100 * 100 / (allowance * ceiling)) }

pub view ChartKey() {
  <ul class="key">
    <li><i class="carried"></i>"Wear carried in"</li>
    <li><i class="whole"></i>"The shot's frames"</li>
    <li><i class="limit"></i>"Allowance"</li>
    <li><Icon name={icons.wrench}/>"Repair"</li>
  </ul>
}
