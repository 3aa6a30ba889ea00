// All of the puppets.
import ../../src/puppets
import ./layout { Layout }

view PuppetsScreen() at "/" in Layout {
  live all = await Server.puppets.list()

  <header>
    <h1>"Puppets"</h1>
    <button on.click={Server.sign_out("/")}>"Sign out"</button>
  </header>
  if @all.is_empty() { <p class="empty">"No puppets yet"</p> }
  for name in @all { <p>{name}</p> }
}
