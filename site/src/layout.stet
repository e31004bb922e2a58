// What the screens share.
import avatar { Avatar }
import icons { Icon }
import router
import widgets/dialog
import widgets/toasts
import widgets/tooltips
import ../../src/account
import ../../src/suggestions
import ./sign_in { SignInAgain }
import ./suggestion_list { count_to_answer }
import ./trying { ForgetOvertaken }

// Goes around every screen.
pub view Layout(children: view()) {
  <title>"Enough Bowls for Service"</title>
  if Server.session_ended { <SignInAgain/> }

  // An invisible screen keeps its typing and its scroll position.
  <div class.signed-out={Server.session_ended}>children()</div>
  <dialog.ConfirmDialog/>
  <toasts.ToastList/>
  <tooltips.Tooltips/>
  <ForgetOvertaken/>

  // The last title wins, and the screen's may be private.
  if Server.session_ended { <title>"Sign in again"</title> }
}

// Goes around the screens that a visitor can reach.
pub view Doorstep(children: view()) in Layout { <main class="flow narrow">children()</main> }

// Goes around the screens that need an account.
pub view Shell(children: view()) in Layout {
  live me = await Server.account.me()
  live waiting = await Server.suggestions.waiting()
  live for_me = count_to_answer(@waiting, @me.part)

  // Shows what the others change, as they change it.
  task live { await Server.follow_changes() }

  <div class="shell side">
    <header>
      <a class="brand" href="/"><Icon name={icons.soup}/>"Enough Bowls"</a>
      <nav aria-label="Main">
        <NavLink to="/" icon={icons.chart_area} label="Evening"/>
        <NavLink to="/menu" icon={icons.chef_hat} label="Menu"/>
        <NavLink to="/tables" icon={icons.utensils} label="Tables"/>
        <NavLink to="/pieces" icon={icons.amphora} label="Pieces"/>
        <NavLink to="/what-if" icon={icons.shuffle} label="What if" waiting={@for_me}/>
        <NavLink to="/commission" icon={icons.handshake} label="Commission"/>
      </nav>
      <div class="row account">
        <a class="me" href="/account" aria-label="Your account">
          <Avatar name={@me.name}/>
          <span class="wide-only">{@me.name}<small>{@me.role.label}</small></span>
        </a>
        if @me.role is :admin {
          <a class="button ghost icon" href="/people" aria-label="People" data-tip="People">
            <Icon name={icons.users}/>
          </a>
        }
        <button
          class="ghost icon"
          aria-label="Sign out"
          data-tip="Sign out"
          on.click={Server.sign_out("/")}
        >
          <Icon name={icons.log_out}/>
        </button>
      </div>
    </header>
    <main class="flow">children()</main>
  </div>
}

view NavLink(to: Href, icon: icons.Drawing, label: Str, waiting: Int = 0) {
  live is_current = "{to}" == "/{router.segments().first() else ""}"

  <a href={to} aria-current={if @is_current { "page" }}>
    <Icon name={icon}/>
    {label}
    if waiting > 0 {
      <span class="badge primary" title="Suggestions for you">{waiting}</span>
    }
  </a>
}

// A screen's title, with its buttons as children.
pub view Heading(title: Str, subtitle: Str, children: view() = view() {}) {
  <header>
    <hgroup><h1>{title}</h1><p>{subtitle}</p></hgroup>
    children()
  </header>
}

// An input and its label. If what's typed is refused, Stet puts the reason after the label, inside
// the div.
pub view Field(label: Str, ...input) {<div><label>{label} <input .../></label></div>}
