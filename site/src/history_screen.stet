// Everything that has been fired.
import icons { Icon }
import router
import widgets/tabs
import ./entry_dialog { Entry, EntryDialog }
import ./frame { Frame }
import ./ledgers { BatchTable, FiringTable, PotTable }
import ./loads { Load }
import ./set_aside { set_aside_count }
import ./studio
import ./timeline { Timeline }
import ./words

table Ledger | label: Str {
  firings    | "By firing"
  pots       | "By pot"
  batches    | "By glaze batch"
}

pub view HistoryScreen(edit ledger: Ledger = :firings) at "/firings" in Frame {
  var is_adding = false
  live pot_count = studio.book.firings.sum(firing => firing.load.pots.size)
  live set_aside = studio.book.firings.sum(firing => set_aside_count(studio.book, firing))

  <title>"Firings · Celadon Firing Book"</title>
  <header>
    <hgroup>
      <h1>"Firings"</h1>
      <p>
        "{words.pot_count(@pot_count)} in {words.firing_count(studio.book.firings.size)}"
        if @set_aside > 0 { ", with {words.pot_count(@set_aside)} set aside" }
      </p>
    </hgroup>
    <button class="primary" on.click={@is_adding = true}>
      <Icon name={icons.plus}/>"Log a past firing"
    </button>
  </header>
  if studio.book.firings.is_empty() {
    <div class="empty">
      <p>"Nothing has been fired yet. Log a past firing, or plan the next one."</p>
      <a href="/load">"Plan the next load"</a>
    </div>
    if not studio.book.batches_set_aside.is_empty() {
      <div class="card stack"><BatchTable book={studio.book}/></div>
    }
  } else {
    <Timeline book={studio.book}/>
    <tabs.Tabs
      id="ledgers"
      aria-label="Tables"
      items={Ledger.all}
      selected={@ledger}
      on.select={@ledger = value}
    >
      view label(tab) { {tab.label} }
    </tabs.Tabs>
    <tabs.Panel id="ledgers" class="card stack">
      match @ledger {
        :firings => <FiringTable book={studio.book}/>
        :pots => <PotTable book={studio.book}/>
        :batches => <BatchTable book={studio.book}/>
      }
    </tabs.Panel>
  }
  if @is_adding {
    <EntryDialog
      title="Log a past firing"
      accept="Start logging"
      hint="Give the day that the kiln was lit. The firing starts as an empty kiln, to which you add each pot where it stood."
      on.save={add_firing(value)}
      on.close={@is_adding = false}
    />
  }
}

fn add_firing(entry: Entry) {
  id = studio.change(book => {
    empty = Load(book.next_load.kiln)
    book.add_firing(entry.date, entry.note, empty)
  })

  router.push("/firings/{id}")
}
