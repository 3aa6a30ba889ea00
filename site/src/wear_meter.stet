// How much of its allowance a part has used, as a bar and in figures.

pub view WearMeter(name: Str, wear: Int, allowance: Int) {
  live percent = min(100, wear * 100 / allowance)

  <div class="wear-meter" class.tired={@percent >= 80} class.over={wear > allowance}>
    <p>
      <span>{name}</span>
      <span class="number">"{wear.with_commas()} / {allowance.with_commas()}"</span>
    </p>
    <div class="track"><div class="fill" style.width="{@percent}%"></div></div>
  </div>
}
