// The page. Each screen is a view with an address, in one of the files that's imported here.
import calls { CallError }
import icons { Icon }
import site
import ./activity_screen
import ./area_screen
import ./asks_screen
import ./boat_screens
import ./boats_screen
import ./draft_screen
import ./layout { Doorway, Layout }
import ./account_screen
import ./areas_screen
import ./limits_screen
import ./owner_screen
import ./owners_screen
import ./releases_screen
import ./reset_screens
import ./sign_in { SignInForm }
import ./team_screen
import ./waiting_screen

const config = site.Config {}

// This takes a screen's place if there's no such address, or if a query that the screen awaits is
// refused.
view ErrorPage(error: CallError) at else in Layout {
  // If a session has just ended, the layout is already offering a sign-in.
  if error.kind is :signed_out and not Server.session_ended {
    <Doorway><SignInForm/></Doorway>
  } else {
    <div class="empty refusal">
      <Icon name={icons.life_buoy}/>
      <h1>{error.message}</h1>
      <a href="/">"Go to the areas"</a>
    </div>
  }
}
