// One firing: the kiln as it was loaded, and how each pot came out.
import browser
import icons { Icon }
import locale
import page
import router
import widgets/dialog
import widgets/shortcuts { Command }
import widgets/toasts
import ./book { Firing, FiringId }
import ./entry_dialog { Entry, EntryDialog }
import ./frame { Frame }
import ./kiln { Spot }
import ./kiln_view { KilnView }
import ./pot_dialog { PotDialog, Subject }
import ./pot_figure { StandingPot }
import ./pot_log { PotLog, set_shade }
import ./pots { Shade }
import ./set_aside { is_set_aside, marks_over, set_aside_count }
import ./set_aside_button { SetAsideButton }
import ./shelves_dialog { ShelvesButton, ShelvesDialog }
import ./studio
import ./swatches { ShadeBar, Swatch }
import ./tally { Tally }
import ./usual { firing_against_usual }
import ./usual_figure { UsualFigure, usual_meaning }
import ./words

pub view FiringScreen(id: Int) at "/firings/{id}" in Frame {
  <title>"Firing · Celadon Firing Book"</title>
  if studio.book.firing(id) is some(firing) {
    <FiringHeader firing={firing}/>
    if firing.set_aside is some(reason) {
      <p class="alert warning" role="status">"This firing is set aside: {reason}"</p>
    }
    <Unloading key={firing.id} firing={firing}/>
  } else {
    <div class="empty">
      <p>"This firing isn't in the book."</p><a href="/firings">"See all firings"</a>
    </div>
  }
}

view FiringHeader(firing: Firing) {
  var is_editing = false
  var is_restacking = false
  var is_deleting = false

  // Another tab may change or delete the firing meanwhile, and the question follows it.
  task ask_to_delete {
    run while @is_deleting
    restart on firing.date, firing.load.pots.size

    is_sure = await dialog.confirm(
      "Delete the firing of {locale.date(firing.date)}?",
      detail: "It has {words.pot_count(firing.load.pots.size)}. Undo can bring it back, but not after a reload.",
      accept: "Delete",
      is_destructive: true,
    )
    if is_sure { delete_firing(firing.id) }
    @is_deleting = false
  }

  <header>
    <hgroup>
      <h1>"Firing of {locale.date(firing.date)}"</h1>
      if not firing.note.is_empty() { <p>{firing.note}</p> }
    </hgroup>
    <div class="row">
      <ShelvesButton on.click={@is_restacking = true}/>
      <button class="ghost" on.click={@is_editing = true}>
        <Icon name={icons.pencil}/>"Date and note"
      </button>
      <SetAsideButton class="ghost" target={:firing(firing.id)} name="this firing"/>
      <button class="ghost" on.click={@is_deleting = true}>
        <Icon name={icons.trash_2}/>"Delete"
      </button>
    </div>
  </header>
  if @is_restacking {
    <ShelvesDialog which={:fired(firing.id)} load={firing.load} on.close={@is_restacking = false}/>
  }
  if @is_editing {
    <EntryDialog
      title="Edit firing"
      accept="Save"
      hint="Give the day that the kiln was lit. A repair on that day counts as before the firing."
      entry={Entry { date: firing.date, note: firing.note }}
      on.save={redate(firing.id, value)}
      on.close={@is_editing = false}
    />
  }
}

fn redate(id: FiringId, entry: Entry) {
  studio.change(book => if edit book.firing(id) is some(firing) {
    (firing.date, firing.note) = (entry.date, entry.note)
  })
}

pub fn delete_firing(id: FiringId) {
  studio.change(book => book.firings.retain(firing => firing.id != id))
  toasts.show("The firing was deleted. Undo brings it back.")
  router.replace("/firings")
}

type Key = shade(Shade) | next

const keys: List<Command<Key>> = Shade.all.map(shade => Command {
  id: Key.shade(shade),
  label: shade.label,
  keys: "{Int(shade) + 1}",
}) + [Command { id: Key.next, label: "Next pot", keys: "n" }]

// Outside the dialogs, the only field is the list of spots, and nothing is typed in that.
fn key_event(pressed: KeyboardEvent) -> KeyEvent {
  KeyEvent {
    key: pressed.key,
    code: pressed.code,
    shift: pressed.shift_key,
    ctrl: pressed.ctrl_key,
    alt: pressed.alt_key,
    meta: pressed.meta_key,
    repeat: pressed.repeat,
  }
}

view Unloading(firing: Firing) {
  var chosen_spot: Spot? = none
  var editing: Subject? = none
  var listener = shortcuts.Listener()
  live load = firing.load
  live chosen = @load.pot_at(try @chosen_spot)

  // An empty spot asks for its pot, which is then the chosen one.
  fn pick(spot: Spot) {
    @chosen_spot = spot
    if @load.pot_at(spot) is none { @editing = :new(spot) }
  }

  fn run(key: Key) {
    match key {
      :shade(shade) => if @chosen is some(id) { set_shade(firing.id, id, shade) }
      :next => @chosen_spot = @load.next_unlogged(@chosen_spot)
    }
  }

  // The focus may be anywhere in the frame, which this view's own elements wouldn't hear.
  task hear_keys {
    document.on_keydown(pressed => {
      // While nothing has the focus, Stet sends a copy of each key too. Only one may count.
      if pressed.default_prevented or page.exists("dialog[open]") { return }
      if @listener.press(key_event(pressed), keys) is some(key) {
        pressed.prevent_default()  // The list of spots would take a digit for a shelf's number.
        run(key)
      }
    })
  }

  <div class="workspace" tabindex="-1">
    <KilnView
      kiln={@load.kiln}
      selected={@chosen.map(id => @load.pots[id].spot) else none}
      describe={spot => describe(firing, spot)}
      on.pick={pick(value)}
    >
      view content(spot) {
        <span class="disc bare"></span>
        if @load.pot_at(spot) is some(id) {
          <StandingPot
            pot={@load.pots[id]}
            class.set-aside={is_set_aside(studio.book, firing, @load.pots[id])}
          />
        }
      }
    </KilnView>
    <aside class="card stack panel" class.risen={@chosen is not none} aria-label="Log">
      if @chosen is some(id) {
        <PotLog
          firing={firing.id}
          load={@load}
          id={id}
          pot={@load.pots[id]}
          marks={marks_over(studio.book, firing, @load.pots[id])}
          on.move={@chosen_spot = value}
          on.next={run(:next)}
          on.edit={@editing = :existing(id)}
          on.close={@chosen_spot = none}
        />
      } else {
        <FiringSummary firing={firing} on.start={run(:next)}/>
      }
    </aside>
  </div>
  if @editing is some(subject) {
    <PotDialog which={:fired(firing.id)} subject={subject} on.close={@editing = none}/>
  }
}

fn describe(firing: Firing, spot: Spot) -> Text {
  pot = firing.load.pots[firing.load.pot_at(spot) else return "Empty"]
  "{pot.name}. {words.outcome(pot)}"
    + (if is_set_aside(studio.book, firing, pot) { ". Set aside" } else { "" })
}

view FiringSummary(firing: Firing, on.start) {
  live tally = Tally(firing.load.pots.values())
  live against_usual = firing_against_usual(studio.book, firing)
  live set_aside = set_aside_count(studio.book, firing)

  <h2>"How it came out"</h2>
  <dl class="figures">
    <div><dt>"Logged"</dt><dd>"{@tally.logged}/{@tally.pots}"</dd></div>
    <div><dt>"Color"</dt><dd>{words.figure(@tally.score())}</dd></div>
    <div><dt>"Harmed in firing"</dt><dd>"{@tally.harmed}"</dd></div>
  </dl>
  if @set_aside > 0 {
    <p class="muted set-aside-count">
      "These totals include {words.pot_count(@set_aside)} set aside."
    </p>
  }
  <p class="row">
    <span data-tip={usual_meaning}>"Against usual"</span>
    <b class="end">
      <UsualFigure figure={@against_usual} is_set_aside={firing.set_aside is not none}/>
    </b>
  </p>
  <ShadeBar amount_of={shade => @tally.count_of(shade)}/>
  <ul class="legend">
    for shade in Shade.all {
      <li>
        <Swatch shade={shade}/><b>{shade.label}</b>" "<small>"{@tally.count_of(shade)}"</small>
      </li>
    }
  </ul>
  <p class="muted">
    "Choose a pot to log it, or an empty spot to add one. A pot joins the map once it has a color, or a fault from the firing."
  </p>
  if @tally.logged < @tally.pots {
    <button class="primary" on.click={on.start()}>
      "Log {words.pot_count(@tally.pots - @tally.logged)}"
    </button>
    <small class="muted wide-only">
      "The keys 1 to 6 give a pot its color, and N goes to the next."
    </small>
  }
}
