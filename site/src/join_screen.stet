// Where an invitation link leads.
import router
import /src/lobbies
import ./dinosaur { Dinosaur }
import ./layout { Shell }
import ./names { Names }

view JoinScreen(code: Text) at "/join/{code}" in Shell {
  live invitation = await Server.lobbies.invitation(code)

  <title>"You're invited"</title>
  <main class="flow narrow">
    <div class="card poster">
      <div class="row">
        for color in 0..@invitation.players.size { <Dinosaur color={color}/> }
      </div>
      <h1>"You're invited"</h1>
      <p>"Gathered at the tree: " <Names names={@invitation.players}/> "."</p>
      <p class="contest">"{@invitation.contest.label}: {@invitation.contest.explanation}"</p>
      <p class="muted">
        "{@invitation.pace.label} pace, with {@invitation.pace.patience_text} for each turn"
      </p>
      if @invitation.has_joined {
        <a class="button primary" href="/games/{@invitation.id}">"Go to the game"</a>
      } else if @invitation.is_full {
        <p class="alert warning">"That game is full."</p>
      } else {
        <button class="primary" on.click={await join(code)}>"Join the game"</button>
      }
    </div>
  </main>
}

pub fn join(code: Text) {
  id = await Server.lobbies.join(code)
  router.push("/games/{id}")
}
