// The first screen has a player's own walks, and the ways into a new one.
import ../../src/home { OpenWalk }
import ../../src/lobby
import ./layout { Field, Shell }

view HomeScreen() at "/" in Shell {
  live walks = await Server.home.open_walks()

  <main class="flow">
    <h1>"Your walks"</h1>
    if @walks.is_empty() {
      <p class="empty">"The dogs are waiting by the door. Start a walk, or join a friend's."</p>
    }
    for walk in @walks { <OpenWalkCard walk={walk}/> }
    <StartForm/>
  </main>
}

view OpenWalkCard(walk: OpenWalk) {
  <div class="card open-walk">
    <h3>{walk.title}</h3>
    <p class="muted">{walk.names.join(", ")}</p>
  </div>
}

view StartForm() {
  <form
    class="card"
    on.submit={
      _ = await Server.lobby.start(form)
      form.reset()
    }
  >
    <h2>"Host a walk"</h2>
    <Field
      label="Name of the walk"
      name="title"
      value="Round the park"
      required
      autocomplete="off"
    />
    <button class="primary">"Start a walk"</button>
  </form>
}
