// One puppet, with what lies ahead for each of its parts.
import calls
import router
import widgets/dialog
import widgets/menus { MenuItem }
import ../../src/account
import ../../src/puppets { Puppet }
import ./controls { MoreMenu }
import ./layout { Studio }
import ./puppet_forms { EditPuppetDialog }

view PuppetScreen(id: Text) at "/puppets/{id}" in Studio {
  live me = await Server.account.me()
  live puppet = await Server.puppets.one(id)

  <title>{@puppet.details.name}</title>
  <header>
    <hgroup><h1>{@puppet.details.name}</h1><p>{@puppet.details.note}</p></hgroup>
    if @me.may_mend { <WorkshopButtons puppet={@puppet}/> }
  </header>
}

view WorkshopButtons(puppet: Puppet) {
  live decision = calls.deciding_on(puppet)
  var is_editing = false

  fn remove() {
    question: Text = "Remove {puppet.details.name}?"
    detail = "Its parts and their repairs go with it."
    if await dialog.confirm(question, detail: detail, accept: "Remove", is_destructive: true) {
      await Server.puppets.remove(@decision.seen)
      router.push("/")
    }
  }

  <MoreMenu subject={puppet.details.name}>
    <MenuItem on.click={@is_editing = true}>"Edit puppet"</MenuItem>
    if puppet.shot_count == 0 {
      <MenuItem on.click={await remove()}>"Remove puppet"</MenuItem>
    }
  </MoreMenu>
  if @is_editing {
    <EditPuppetDialog puppet={puppet} on.close={@is_editing = false}/>
  }
}
