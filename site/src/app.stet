// The page. Each screen is a view with an address. To add one, write it in a file of its own and
// import that file here.
import calls { CallError }
import site
import ./layout { Layout }
import ./account_screen
import ./bench_screen
import ./cluster_screen
import ./disputes_screen
import ./next_screen
import ./pair_screen
import ./people_screen
import ./register_screen
import ./report_screen
import ./reset_screens
import ./sherd_screen
import ./sherds_screen
import ./trials_screen
import ./vessel_screen
import ./vessels_screen
import ./welcome { Refusal, Welcome }

// The page's settings, which an ordinary app leaves as they are.
const config = site.Config {}

// This takes a screen's place if there's no such address, or if a query that the screen awaits is
// refused.
view ErrorPage(error: CallError) at else in Layout {
  // If a session has just ended, the layout is already offering a sign-in.
  if error.kind is :signed_out and not Server.session_ended {
    <Welcome/>
  } else {
    <Refusal error={error}/>
  }
}
