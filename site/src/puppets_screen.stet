// All of the puppets, each with the wear on its parts.
import avatar { Avatar }
import icons { Icon }
import text_search
import ../../src/account
import ../../src/puppets { ListedPuppet }
import ./controls { Empty }
import ./layout { Studio }
import ./puppet_forms { NewPuppetDialog }
import ./wear_meter { WearMeter }

view PuppetsScreen(edit search: Text = "") at "/puppets" in Studio {
  live me = await Server.account.me()
  live all = await Server.puppets.list()
  live found = @all.filter(listed => text_search.contains(listed.puppet.details.name, @search))
  var is_adding = false

  <title>"Puppets"</title>
  <header>
    <hgroup>
      <h1>"Puppets"</h1>
      <p>"The frames on each part since its last repair, out of those that it can stand."</p>
    </hgroup>
    if not @all.is_empty() {
      <div class="search">
        <input
          type="search"
          aria-label="Find a puppet"
          placeholder="Find a puppet"
          value={edit @search}
        />
      </div>
    }
    if @me.may_mend {
      <button class="primary" on.click={@is_adding = true}>
        <Icon name={icons.plus}/>"New puppet"
      </button>
    }
  </header>
  if @all.is_empty() {
    <Empty icon={icons.person_standing} title="No puppets yet">
      "The workshop lists each puppet here, with its parts and the frames that they can stand."
    </Empty>
  } else if @found.is_empty() {
    <p class="empty">"No puppet has that name."</p>
  }
  <div class="puppet-cards">
    for listed in @found key listed.puppet.id { <PuppetCard listed={listed}/> }
  </div>
  if @is_adding {
    <NewPuppetDialog others={@all.map(listed => listed.puppet)} on.close={@is_adding = false}/>
  }
}

view PuppetCard(listed: ListedPuppet) {
  live details = listed.puppet.details

  <article class="card stack">
    <div class="heading">
      <Avatar name={@details.name}/>
      <h2><a href="/puppets/{listed.puppet.id}">{@details.name}</a></h2>
      if listed.on_set is some(shot) { <span class="badge primary">"On set in {shot.code}"</span> }
    </div>
    if not @details.note.is_blank() { <small class="muted">{@details.note}</small> }
    if listed.parts.is_empty() {
      <p class="muted">"No parts are listed, so no repairs are called."</p>
    }
    for part in listed.parts {
      <div>
        <WearMeter name={part.name} wear={part.wear} allowance={part.allowance}/>
        if part.next_repair is some(shot) {
          <small class="warning">"Repair before {shot.code}"</small>
        }
      </div>
    }
  </article>
}
