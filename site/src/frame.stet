// What surrounds every screen.
import widgets/tooltips
import ./pot_figure { Gloss }

pub view Frame(children: view()) {
  <div class="shell">
    <header>
      <a class="brand" href="/">
        <img src="/icon.svg" alt="" width="28" height="28"/>"Celadon Firing Book"
      </a>
    </header>
    <main class="flow">children()</main>
    <tooltips.Tooltips/>
    <Gloss/>
  </div>
}
