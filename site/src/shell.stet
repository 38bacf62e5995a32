// The frame around the screens that need an account.
import avatar { Avatar }
import icons { Icon }
import router
import widgets/dialog
import widgets/menus
import widgets/toasts
import ../../src/account
import ../../src/garden
import ./layout { Layout }

pub view Shell(children: view()) in Layout {
  live garden_name = await Server.garden.name()
  live name = await Server.account.my_name()
  live is_secretary = await Server.account.is_secretary()

  task live { await Server.follow_changes() }

  <div class="shell">
    <header>
      <a class="brand" href="/"><Icon name={icons.sprout}/>{@garden_name}</a>
      if @is_secretary {
        <nav>
          <NavLink screen="offers" icon={icons.mail}>"Offers"</NavLink>
          <NavLink screen="list" icon={icons.list_ordered}>"Waiting list"</NavLink>
          <NavLink screen="roll-call" icon={icons.hand}>"Roll call"</NavLink>
          <NavLink screen="plots" icon={icons.fence}>"Plots"</NavLink>
          <NavLink screen="history" icon={icons.scroll_text}>"History"</NavLink>
        </nav>
      }
      <div class="row end"><AccountMenu name={@name} is_secretary={@is_secretary}/></div>
    </header>
    <main class="flow">children()</main>
  </div>
  <dialog.ConfirmDialog/>
  <toasts.ToastList/>
}

view NavLink(screen: Str, icon: icons.Drawing, children: view()) {
  <a href="/{screen}" aria-current={if router.segments().first() == screen { "page" }}>
    <Icon name={icon}/>
    children()
  </a>
}

view AccountMenu(name: Str, is_secretary: Bool) {
  <menus.Menu aria-label="Account menu" class="ghost">
    view label() {
      <Avatar name={name}/>
      <span class="wide-only">{name}</span>
    }
    if is_secretary {
      <menus.MenuLink href="/settings">"Garden settings"</menus.MenuLink>
      <menus.MenuLink href="/people">"People"</menus.MenuLink>
      <menus.MenuLink href="/my-place">"My own place"</menus.MenuLink>
    }
    <menus.MenuLink href="/account">"Your account"</menus.MenuLink>
    <menus.MenuItem on.click={Server.sign_out("/")}>"Sign out"</menus.MenuItem>
  </menus.Menu>
}
