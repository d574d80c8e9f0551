// The page. Each screen is a view with an address, in one of the files that's imported here.
import calls { CallError }
import router
import site
import ../../src/account
import ./layout { Layout, Shell }
import ./account_screen
import ./book_screens
import ./cash_screen
import ./checkout_screen
import ./customer_screen
import ./ladder_screen
import ./limit_screen
import ./order_screen
import ./orders_screen
import ./overview_screen
import ./people_screen
import ./products_screen
import ./register_screens
import ./reset_screens
import ./round_screen
import ./shop_screen
import ./welcome { Welcome }

// Phones are shared, so an address that was typed and never sent goes at a sign-out.
const config = site.Config { erase_unsent_at_sign_out: true }

// Sends each person to the screen where their work begins.
view Home() at "/" in Shell {
  live me = await Server.account.me()

  task go_to_first_screen {
    match @me.role {
      :customer => router.replace("/shop")
      :rider => router.replace("/round")
      :manager => router.replace("/today")
    }
  }
}

// This takes a screen's place if there's no such address, or if a query that the screen awaits is
// refused.
view ErrorPage(error: CallError) at else in Layout {
  // If a session has just ended, the layout is already offering a sign-in.
  if error.kind is :signed_out and not Server.session_ended {
    <Welcome/>
  } else {
    <main class="flow narrow">
      <h1>{error.message}</h1>
      <a href="/">"Go to the first screen"</a>
    </main>
  }
}
