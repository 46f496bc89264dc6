// The frame around the screens.
import avatar { Avatar }
import icons { Icon }
import router
import widgets/dialog
import widgets/menus
import widgets/toasts
import ../../src/account { Me }
import ../../src/shortages
import ./sign_in { SignInAgain }

// Goes around every screen, including those that a visitor sees.
pub view Layout(children: view()) {
  <title>"Back From the Laundry"</title>
  if Server.session_ended { <SignInAgain/> }

  // An invisible screen keeps its typing and its scroll position.
  <div class.signed-out={Server.session_ended}>children()</div>

  // The last title wins, and the screen's may be private.
  if Server.session_ended { <title>"Sign in again"</title> }
}

// Goes around the screens that need an account.
pub view Shell(children: view()) in Layout {
  live me = await Server.account.me()
  live awaiting = await Server.shortages.awaiting_me()

  task live { await Server.follow_changes() }

  <div class="shell">
    <header>
      <Brand/>
      <nav>
        <SectionLink section=""><Icon name={icons.layout_dashboard}/>"Overview"</SectionLink>
        <SectionLink section="log"><Icon name={icons.notebook_text}/>"Log"</SectionLink>
        <SectionLink section="write-offs">
          <Icon name={icons.handshake}/>
          "Write-offs"
          if @awaiting > 0 { <span class="badge">"{@awaiting}"</span> }
        </SectionLink>
        <SectionLink section="statement"><Icon name={icons.receipt_text}/>"Statement"</SectionLink>
      </nav>
      <div class="row"><AccountMenu me={@me}/></div>
    </header>
    <main class="flow">children()</main>
  </div>
  <dialog.ConfirmDialog/>
  <toasts.ToastList/>
}

view Brand() {
  <a class="brand" href="/"><Icon name={icons.washing_machine}/>"Back From the Laundry"</a>
}

view SectionLink(section: Str, children: view()) {
  live is_current = (router.segments().first() else "") == section

  <a href={if section == "" { "/" } else { "/{section}" }} aria-current={if @is_current { "page" }}>
    children()
  </a>
}

view AccountMenu(me: Me) {
  <menus.Menu class="ghost" aria-label="Account menu">
    view label() {
      <Avatar name={me.name}/>
      <span class="own-name">{me.name}</span>
    }
    <menus.MenuLink href="/terms">"Terms with the laundry"</menus.MenuLink>
    if me.allowed.has(:manage) {
      <menus.MenuLink href="/people">"People"</menus.MenuLink>
    }
    <menus.MenuLink href="/account">"Your account"</menus.MenuLink>
    <menus.MenuItem on.click={Server.sign_out("/")}>"Sign out"</menus.MenuItem>
  </menus.Menu>
}

// Goes around what's shown outside the shell, such as the sign-in form.
pub view Porch(children: view()) {
  <main class="porch stack">
    <hgroup>
      <Icon name={icons.washing_machine}/>
      <h1>"Back From the Laundry"</h1>
      <p>"Know which linen is only late, and which is probably lost."</p>
    </hgroup>
    children()
  </main>
}

// An input and its label. If what's typed is refused, Stet puts the reason after the label, inside
// the div.
pub view Field(label: Str, ...input) {<div><label>{label} <input .../></label></div>}

// This isn't type="email", since a browser refuses josé@ there, and turns weiß.example into
// weiss.example. The server checks the address.
pub view EmailField(label: Str, ...Field) {
  <Field
    label={label}
    name="email"
    inputmode="email"
    autocapitalize="none"
    autocorrect="off"
    spellcheck="false"
    required
    ...
  />
}
