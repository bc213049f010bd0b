// The page. Each screen is a view with an address, in one of the files that's imported here.
import calls { CallError }
import site
import ./dinosaur { Dinosaur }
import ./layout { Layout }
import ./account_screen
import ./game_screen
import ./home_screen
import ./how_to_play
import ./join_screen
import ./people_screen
import ./records_screen
import ./reset_screens
import ./welcome { Welcome }

const config = site.Config {}

// This takes a screen's place if there's no such address, or if a query that the screen awaits is
// refused.
view ErrorPage(error: CallError) at else in Layout {
  // If a session has just ended, the layout is already offering a sign-in.
  if error.kind is :signed_out and not Server.session_ended {
    <Welcome/>
  } else {
    <main class="flow narrow">
      <div class="card poster">
        <Dinosaur color={2}/>
        <h1 class="apology">{error.message}</h1>
        <a class="button primary" href="/">"Back to your games"</a>
      </div>
    </main>
  }
}
