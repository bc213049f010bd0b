// A game that hasn't started: who is here, and how to invite the rest.
import browser
import router
import widgets/dialog
import widgets/toasts
import /share/seats { max_players }
import /src/lobbies { LobbyView }
import ./dinosaur { Dinosaur }
import ./names { Name }

pub view Lobby(lobby: LobbyView) {
  live needs_rival = lobby.contest is :full_match and lobby.guests.is_empty()

  <title>"{lobby.host_name}'s game"</title>
  <main class="flow lobby">
    <hgroup>
      <h1>"{lobby.host_name}'s game"</h1>
      <p class="contest">"{lobby.contest.label}: {lobby.contest.explanation}"</p>
      <p>"{lobby.pace.label} pace, with {lobby.pace.patience_text} for each turn"</p>
    </hgroup>
    <Herd lobby={lobby}/>
    <InvitationCard code={lobby.code}/>
    if @needs_rival { <p class="muted">"A match needs at least two players."</p> }
    <div class="row actions">
      if lobby.is_host {
        <button
          class="primary"
          disabled={@needs_rival}
          on.click={await Server.lobbies.start(lobby.id, lobby.guests.map(guest => guest.id))}
        >
          if lobby.contest is :full_match {
            "Start the match"
          } else if lobby.guests.is_empty() {
            "Practice alone"
          } else {
            "Start the game"
          }
        </button>
        <button class="ghost" on.click={await call_off(lobby.id)}>"Call it off"</button>
      } else {
        <p role="status">"Waiting for {lobby.host_name} to start."</p>
        <button class="ghost" on.click={await leave(lobby.id)}>"Leave"</button>
      }
    </div>
  </main>
}

view Herd(lobby: LobbyView) {
  <ul class="herd" aria-label="Players">
    <li>
      <Dinosaur color={0}/>
      <strong><Name name={lobby.host_name}/></strong>
      <span class="badge">"Host"</span>
    </li>
    for i, guest in lobby.guests {
      <li>
        <Dinosaur color={i + 1}/>
        <strong><Name name={guest.name}/></strong>
        if lobby.is_host {
          <button
            class="ghost small"
            aria-label="Remove {guest.name}"
            on.click={await Server.lobbies.remove_guest(lobby.id, guest.id)}
          >
            "Remove"
          </button>
        }
      </li>
    }
    for color in lobby.guests.size + 1..max_players {
      <li class="vacant"><Dinosaur color={color}/><span class="muted">"Free seat"</span></li>
    }
  </ul>
}

view InvitationCard(code: Str) {
  var origin = ""
  live link = "{@origin}/join/{code}"

  // The server draws this screen first, and it has no window to ask.
  task find_origin { @origin = window.origin }

  <div class="card invitation">
    <p class="muted">"Friends join with this code"</p>
    <p class="code">{code}</p>
    <p class="link muted">{@link}</p>
    <button on.click={await copy_link(@link)}>"Copy an invitation link"</button>
  </div>
}

fn copy_link(link: Str) {
  if await Clipboard.write(link) {
    toasts.show("The link is copied. Send it to your friends.", kind: :success)
  } else {
    toasts.show("Your browser wouldn't copy the link, so send the code instead.", kind: :error)
  }
}

fn call_off(id: Text) {
  if await dialog.confirm(
    "Call off this game?",
    accept: "Call off the game",
    is_destructive: true,
  ) {
    await Server.lobbies.call_off(id)
    router.replace("/")
  }
}

fn leave(id: Text) {
  await Server.lobbies.leave(id)
  router.replace("/")
}
