// The frame around the screens of someone who is signed in.
import avatar { Avatar }
import drafts
import icons { Icon }
import router
import widgets/dialog
import widgets/toasts
import ../../src/account
import ./layout { Layout }

pub view Shell(children: view()) in Layout {
  live me = await Server.account.me()

  // Shows what other people have done meanwhile.
  task live { await Server.follow_changes() }

  <div class="shell">
    <header>
      <a class="brand" href="/"><Icon name={icons.utensils}/>"Daily Allowance"</a>
      <nav>
        <Link href="/" section="trips">
          <Icon name={icons.luggage}/>"My trips"<Count number={@me.to_answer}/>
        </Link>
        if @me.is_approver {
          <Link href="/claims" section="claims">
            <Icon name={icons.inbox}/>"Claims"<Count number={@me.to_decide}/>
          </Link>
          <Link href="/payroll" section="payroll"><Icon name={icons.banknote}/>"Payroll"</Link>
        }
        <Link href="/rates" section="rates"><Icon name={icons.map_pin}/>"Rates"</Link>
        if @me.is_admin {
          <Link href="/people" section="people"><Icon name={icons.users}/>"People"</Link>
        }
      </nav>
      <div class="row">
        <a class="person" href="/account" aria-label="Your account">
          <Avatar name={@me.name}/>
          <span class="wide-only">{@me.name}</span>
        </a>
        <button
          class="ghost icon"
          aria-label="Sign out"
          title="Sign out"
          on.click={Server.sign_out("/")}
        >
          <Icon name={icons.log_out}/>
        </button>
      </div>
    </header>
    <main class="flow">
      children()
      <drafts.UnsavedDrafts/>
    </main>
  </div>
  <dialog.ConfirmDialog/>
  <toasts.ToastList/>
}

view Link(section: Str, children: view(), ...a) {
  <a aria-current={if (router.segments().first() else "trips") == section { "page" }} ...>
    children()
  </a>
}

view Count(number: Int) {
  if number > 0 {
    <span class="badge" title="Waiting for you">"{number}"</span>
  }
}
