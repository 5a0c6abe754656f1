// The frame round a signed-in person's screens, with the links that suit their role.
import avatar { Avatar }
import icons { Icon }
import router
import ../../src/account
import ../../src/chapters
import ../../src/requests
import ./layout { Layout }

pub view Shell(children: view()) in Layout {
  live me = await Server.account.me()
  live is_outdoors = @me.role is :researcher

  // Shows what the rest of the team has done meanwhile.
  task live { await Server.follow_changes() }

  <div class="shell" class.sunlight={@is_outdoors} class.light={@is_outdoors}>
    <header>
      <a class="brand" href="/"><Icon name={icons.signpost}/>"Sayso"</a>
      <nav>
        if @me.allowed.has(:make_requests) {
          <NavLink section="ask"><Icon name={icons.map_pin}/>"Ask"</NavLink>
        }
        if @me.allowed.has(:see_requests) {
          <NavLink section="requests"><Icon name={icons.inbox}/>"Requests" <WaitingCount/></NavLink>
        }
        if @me.allowed.has(:read_book) {
          if not @is_outdoors {
            <NavLink section="retakes">
              <Icon name={icons.mic}/>"Retakes" if @me.allowed.has(:record) { <RetakeCount/> }
            </NavLink>
          }
          <NavLink section="names"><Icon name={icons.book_a}/>"Names"</NavLink>
          <NavLink section="chapters"><Icon name={icons.book_open}/>"Chapters"</NavLink>
        }
        if @me.allowed.has(:manage_people) {
          <NavLink section="people"><Icon name={icons.users}/>"People"</NavLink>
        }
      </nav>
      <a class="account-link row" href="/account" aria-label="Account">
        <Avatar name={@me.name}/>
        <span class="account-name">{@me.name} <small>{@me.role.label}</small></span>
      </a>
    </header>
    <main class="flow">children()</main>
  </div>
}

view NavLink(section: Str, children: view()) {
  <a href="/{section}" aria-current={if router.segments().first() == section { "page" }}>
    children()
  </a>
}

view WaitingCount() {
  live waiting = Server.requests.waiting_count()

  <Count number={@waiting else 0}/>
}

view RetakeCount() {
  live contents = Server.chapters.contents()

  <Count number={@contents?.chapters.sum(chapter => chapter.retakes) else 0}/>
}

view Count(number: Int) {
  if number > 0 { <span class="badge count">{number}</span> }
}
