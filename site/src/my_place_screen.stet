// A member's own screen.
import ../../src/account
import ../../src/applicants
import ./application_forms { JoinForm }
import ./position_grid { PositionGrid }
import ./shell { Shell }

view MyPlaceScreen() at "/my-place" in Shell {
  live name = await Server.account.my_name()
  live mine = await Server.applicants.mine()
  live prospects = await Server.applicants.newcomer_prospects()

  <title>"My place"</title>
  if @mine is some(entry) {
    <PositionGrid prospects={entry.prospects} wishes={entry.application.wishes}/>
  } else {
    <JoinForm name={@name} prospects={@prospects}/>
  }
}
