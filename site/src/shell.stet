// The frame around the screens that need an account.
import avatar { Avatar }
import icons { Icon }
import router
import widgets/dialog
import widgets/toasts
import ../../src/account
import ../../src/call_list
import ./layout { Layout }

pub view Shell(children: view()) in Layout {
  live me = await Server.account.me()
  live calls_due = await Server.call_list.count()

  // Several people work at once, so every screen follows what the others do.
  task live { await Server.follow_changes() }

  <div class="shell side">
    <header>
      <a class="brand" href="/"><Icon name={icons.hourglass}/>"Same Age"</a>
      <nav>
        <a href="/" aria-current={current("") else current("sources")}>
          <Icon name={icons.chart_bar}/>"Compare"
        </a>
        <a href="/calls" aria-current={current("calls")}>
          <Icon name={icons.phone}/>
          "Calls"
          if @calls_due > 0 { <span class="badge">{@calls_due}</span> }
        </a>
        <a href="/newcomers" aria-current={current("newcomers") else current("corrections")}>
          <Icon name={icons.users}/>"Newcomers"
        </a>
        <a href="/add" aria-current={current("add")}><Icon name={icons.user_plus}/>"Add"</a>
        if @me.is_owner {
          <a href="/costs" aria-current={current("costs")}><Icon name={icons.coins}/>"Costs"</a>
          <a href="/settings" aria-current={current("settings")}>
            <Icon name={icons.sliders_horizontal}/>"Settings"
          </a>
          <a href="/people" aria-current={current("people")}><Icon name={icons.id_card}/>"Team"</a>
        }
      </nav>
      <div class="row me">
        <a href="/account" aria-label="Your account">
          <Avatar name={@me.name}/><span class="wide-only">{@me.name}</span>
        </a>
        <button class="ghost small" on.click={Server.sign_out("/")}>"Sign out"</button>
      </div>
    </header>
    <main class="flow">children()</main>
  </div>
  <dialog.ConfirmDialog/>
  <toasts.ToastList/>
}

fn current(section: Str) -> Literal? {
  if (router.segments().first() else "") == section { "page" } else { none }
}
