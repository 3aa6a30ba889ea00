// All of the puppets.
import ../../src/puppets
import ./layout { Studio }

view PuppetsScreen() at "/" in Studio {
  live all = await Server.puppets.list()

  <header>
    <h1>"Puppets"</h1>
  </header>
  if @all.is_empty() { <p class="empty">"No puppets yet"</p> }
  for name in @all { <p>{name}</p> }
}
