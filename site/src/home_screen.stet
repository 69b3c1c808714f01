// The first screen, which sends each person on to their own work once they've signed in.
import router
import ../../src/account
import ./layout { Shell }

view Home() at "/" in Shell {
  live name = await Server.account.my_name()

  task go_on { router.replace("/notice") }

  <p class="muted">"Welcome, {@name}."</p>
}
