// The first screen has a player's own walks, and the ways into a new one.
import router
import ../../share/setup { Pace }
import ../../src/home { OpenWalk }
import ../../src/lobby
import ./layout { Field, Shell }

view HomeScreen() at "/" in Shell {
  live walks = await Server.home.open_walks()

  <main class="flow">
    <h1>"Your walks"</h1>
    if @walks.is_empty() {
      <p class="empty">"The dogs are waiting by the door. Start a walk, or join a friend's."</p>
    }
    for walk in @walks { <OpenWalkCard walk={walk}/> }
    <div class="columns"><StartForm/><JoinForm/></div>
  </main>
}

view OpenWalkCard(walk: OpenWalk) {
  <a class="card open-walk" href="/walks/{walk.id}">
    <h3>{walk.title}</h3>
    <p class="muted">{walk.names.join(", ")}</p>
  </a>
}

view StartForm() {
  <form
    class="card"
    on.submit={
      id = await Server.lobby.start(form)
      form.reset()
      router.push("/walks/{id}")
    }
  >
    <h2>"Host a walk"</h2>
    <Field
      label="Name of the walk"
      name="title"
      value="Round the park"
      required
      autocomplete="off"
    />
    <label>
      "Pace"
      <select name="pace" value="brisk">
        for pace in Pace.all { <option value={pace.name}>{pace.title}</option> }
      </select>
      <small>"If someone takes longer, the others may have the dogs cross at random."</small>
    </label>
    <button class="primary">"Start a walk"</button>
  </form>
}

view JoinForm() {
  <form
    class="card"
    on.submit={
      id = await Server.lobby.join(form)
      form.reset()
      router.push("/walks/{id}")
    }
  >
    <h2>"Join a friend"</h2>
    <Field
      label="Invitation code"
      name="code"
      placeholder="K7QM-2X9D"
      required
      autocomplete="off"
      autocapitalize="characters"
    />
    <button>"Join"</button>
  </form>
}
