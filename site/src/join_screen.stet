// Where an invitation's link leads.
import router
import ../../src/lobby
import ./dog_faces { Pack }
import ./layout { Shell }
import ./name_view { Name, Names }
import ./wording { length_title }

view JoinScreen(code: Text) at "/join/{code}" in Shell {
  live invitation = await Server.lobby.invitation(code)

  <title>"Join {@invitation.title}"</title>
  <main class="flow narrow">
    <div class="card stack centered">
      <Pack/>
      <p class="muted"><Name name={@invitation.host}/>" invites you to"</p>
      <h1>{@invitation.title}</h1>
      <span class="badge">{length_title(@invitation.length)}</span>
      <span class="badge">{@invitation.pace.title}</span>
      <p>"Coming so far: " <Names names={@invitation.names} before_last=", "/></p>
      if @invitation.walk_id is some(id) {
        <a class="button primary" href="/walks/{id}">"Go to the walk"</a>
      } else {
        <button
          class="primary"
          on.click={
            id = await Server.lobby.join(code)
            router.replace("/walks/{id}")
          }
        >
          "Join the walk"
        </button>
      }
    </div>
  </main>
}
