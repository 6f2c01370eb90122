// The frame around the screens of someone who is signed in.
import avatar { Avatar }
import drafts
import icons { Icon }
import router
import widgets/dialog
import widgets/toasts
import widgets/tooltips
import ../../src/account
import ./layout { Layout }

pub view Shell(children: view()) in Layout {
  live me = await Server.account.me()

  // Shows what other people have done meanwhile.
  task live { await Server.follow_changes() }

  <div class="shell">
    <header>
      <a class="brand" href="/"><Icon name={icons.utensils}/>"Daily Allowance"</a>
      <nav>
        <Link href="/" section="trips" waiting={@me.to_answer}>
          <Icon name={icons.luggage}/>"My trips"
        </Link>
        if @me.is_approver {
          <Link href="/claims" section="claims" waiting={@me.to_decide}>
            <Icon name={icons.inbox}/>"Claims"
          </Link>
          <Link href="/payroll" section="payroll"><Icon name={icons.banknote}/>"Payroll"</Link>
        }
        <Link href="/rates" section="rates"><Icon name={icons.map_pin}/>"Rates"</Link>
        if @me.is_admin {
          <Link href="/people" section="people"><Icon name={icons.users}/>"People"</Link>
        }
      </nav>
      <div class="row">
        <a class="person" href="/account" aria-label="Your account">
          <Avatar name={@me.name}/>
          <span class="wide-only">{@me.name}</span>
        </a>
        <button
          class="ghost icon"
          aria-label="Sign out"
          data-tip="Sign out"
          on.click={Server.sign_out("/")}
        >
          <Icon name={icons.log_out}/>
        </button>
      </div>
    </header>
    <main class="flow">
      children()
      <drafts.UnsavedDrafts/>
    </main>
  </div>
  <dialog.ConfirmDialog/>
  <toasts.ToastList/>
  <tooltips.Tooltips/>
}

view Link(section: Str, children: view(), waiting: Int = 0, ...a) {
  <a
    aria-current={if (router.segments().first() else "trips") == section { "page" }}
    data-tip={if waiting > 0 { "{waiting} waiting for you" }}
    ...
  >
    children()
    if waiting > 0 { <span class="badge">"{waiting}"</span> }
  </a>
}
