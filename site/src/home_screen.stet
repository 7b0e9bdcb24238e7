// The first screen has a player's own walks, and the ways into a new one.
import router
import ../../share/braid { crossings_in_a_walk }
import ../../share/setup { Pace, max_length }
import ../../src/home { OpenWalk }
import ../../src/lobby
import ./dog_faces { Pack }
import ./layout { Field, Shell }
import ./name_view { Name, Names }
import ./past_walks { PastWalks }
import ./wording { length_title, walk_number }

view HomeScreen() at "/" in Shell {
  live walks = await Server.home.open_walks()
  live past = await Server.home.past_walks()

  <main class="flow">
    <h1>"Your walks"</h1>
    if @walks.is_empty() {
      <div class="empty">
        <Pack/>
        <p>"The dogs are waiting by the door. Start a walk, or join a friend's."</p>
      </div>
    } else {
      <div class="open-walks">
        for walk in @walks { <OpenWalkCard walk={walk}/> }
      </div>
    }
    <div class="columns"><StartForm/><JoinForm/></div>
    <PastWalks walks={@past}/>
  </main>
}

view OpenWalkCard(walk: OpenWalk) {
  <a class="card stack open-walk" href="/walks/{walk.id}">
    <Pack lineup={walk.lineup}/>
    <h3>{walk.title}</h3>
    if walk.length > 1 {
      <p class="walk-number">{walk_number(walk.number, walk.length)}</p>
    }
    <p class="muted"><Names names={walk.names}/></p>
    <div class="row">
      match walk.waiting_for {
        :the_deal => <span class="badge warning">"Gathering"</span>
        :me => <span class="badge success">"Your turn"</span>
        :player(name) => <span class="badge"><span><Name name={name}/>"'s turn"</span></span>
        :my_ready => <span class="badge success">"Are you ready?"</span>
        :others_ready => <span class="badge">"Waiting for the others"</span>
      }
      if walk.waiting_for != :the_deal {
        <small class="end">"{walk.crossings} of {crossings_in_a_walk} crossings"</small>
      }
    </div>
  </a>
}

view StartForm() {
  <form
    class="card"
    on.submit={
      id = await Server.lobby.start(form)
      form.reset()
      router.push("/walks/{id}")
    }
  >
    <h2>"Host a walk"</h2>
    <Field
      label="Name of the walk"
      name="title"
      value="Round the park"
      required
      autocomplete="off"
    />
    <label>
      "Pace"
      <select name="pace" value="brisk">
        for pace in Pace.all { <option value={pace.name}>{pace.title}</option> }
      </select>
      <small>"If someone takes longer, the others may have the dogs cross at random."</small>
    </label>
    <label>
      "Length"
      <select name="length" value="1">
        for length in 1..=max_length { <option value="{length}">{length_title(length)}</option> }
      </select>
    </label>
    <button class="primary">"Start a walk"</button>
  </form>
}

view JoinForm() {
  <form
    class="card"
    on.submit={
      id = await Server.lobby.join(form)
      form.reset()
      router.push("/walks/{id}")
    }
  >
    <h2>"Join a friend"</h2>
    <Field
      label="Invitation code"
      name="code"
      placeholder="K7QM-2X9D-4HTB"
      required
      autocomplete="off"
      autocapitalize="characters"
    />
    <button>"Join"</button>
  </form>
}
