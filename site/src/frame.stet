// What surrounds every screen.
import icons { Icon }
import router
import widgets/toasts
import widgets/tooltips
import ./pot_figure { Gloss }
import ./studio

pub view Frame(children: view()) {
  live section = router.segments().first() else ""

  <div class="shell">
    <header>
      <a class="brand" href="/">
        <img src="/icon.svg" alt="" width="28" height="28"/>"Celadon Firing Book"
      </a>
      <nav>
        <Section href="/" is_current={@section == ""}><Icon name={icons.map}/>"Map"</Section>
        <Section href="/load" is_current={@section == "load"}>
          <Icon name={icons.amphora}/>"Next load"
        </Section>
        <Section href="/firings" is_current={@section == "firings"}>
          <Icon name={icons.flame}/>"Firings"
        </Section>
        <Section href="/repairs" is_current={@section == "repairs"}>
          <Icon name={icons.hammer}/>"Repairs"
        </Section>
      </nav>
      <div class="row tools">
        <button
          class="ghost icon"
          aria-label="Undo"
          data-tip="Undo"
          disabled={not studio.can_undo}
          on.click={studio.step_back()}
        >
          <Icon name={icons.undo_2}/>
        </button>
        <button
          class="ghost icon"
          aria-label="Redo"
          data-tip="Redo"
          disabled={not studio.can_redo}
          on.click={studio.step_forward()}
        >
          <Icon name={icons.redo_2}/>
        </button>
      </div>
    </header>
    <main class="flow">children()</main>
    <toasts.ToastList/>
    <tooltips.Tooltips/>
    <Gloss/>
  </div>
}

view Section(href: Href, is_current: Bool, children: view()) {
  <a href={href} aria-current={if is_current { "page" }}>
    children()
  </a>
}
