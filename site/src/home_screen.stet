// The first screen sends each person on to their own work.
import icons { Icon }
import router
import ../../src/account
import ../../src/roles { Role }
import ./shell { Shell }

table first_screen(role: Role) -> Href? {
  :waiting             => none
  :researcher          => "/ask"
  :author or :producer => "/requests"
  :admin               => "/chapters"
  :narrator            => "/retakes"
}

view HomeScreen() at "/" in Shell {
  live me = await Server.account.me()

  task go_to_work {
    restart on @me.role

    if first_screen(@me.role) is some(address) { router.replace(address) }
  }

  if @me.role is :waiting {
    <div class="empty">
      <Icon name={icons.hourglass}/>
      <h1>"Welcome, {@me.name}"</h1>
      <p>"You've joined. An admin now has to give you a role."</p>
    </div>
  }
}
