// The page. Each screen is a view with an address. To add one, write it in a file of its own and
// import that file here.
import calls { CallError }
import router
import site
import ../../src/account
import ./account_screen
import ./applicant_screen
import ./desk_screen
import ./history_screen
import ./layout { Layout }
import ./list_screen
import ./my_place_screen
import ./people_screen
import ./plots_screen
import ./reset_screens
import ./roll_call_screen
import ./settings_screen
import ./shell { Shell }
import ./taken_off_screen
import ./welcome { Welcome }

// The page's settings, which an ordinary app leaves as they are.
const config = site.Config {}

view Home() at "/" in Shell {
  live is_secretary = await Server.account.is_secretary()

  task go_to_first_screen {
    router.replace(if @is_secretary { "/offers" } else { "/my-place" })
  }

  <p class="sr-only">"Opening your first screen."</p>
}

// This takes a screen's place if there's no such address, or if a query that the screen awaits is
// refused.
view ErrorPage(error: CallError) at else in Layout {
  // If a session has just ended, the layout is already offering a sign-in.
  if error.kind is :signed_out and not Server.session_ended {
    <Welcome/>
  } else {
    <main class="flow narrow">
      <h1>{error.message}</h1>
      <a href="/">"Back to the garden"</a>
    </main>
  }
}
