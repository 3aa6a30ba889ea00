// All of the puppets.
import ../../src/puppets
import ./layout { Studio }

view PuppetsScreen() at "/" in Studio {
  live all = await Server.puppets.list()

  <header>
    <h1>"Puppets"</h1>
  </header>
  if @all.is_empty() { <p class="empty">"No puppets yet"</p> }
  for listed in @all key listed.puppet.id { <p>{listed.puppet.details.name}</p> }
}
