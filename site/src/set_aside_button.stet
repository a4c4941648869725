// Sets something aside, or counts it again. No other part of the page changes a mark.
import unicode
import ./form_dialog { FormDialog }
import ./pots { Reason }
import ./set_aside { BatchName, Target, mark_on, set_mark }
import ./studio

fn save_mark(target: Target, reason: Reason?) {
  studio.change(book => set_mark(edit book, target, reason))
}

// `name` is what the page calls the target, such as "this firing".
pub view SetAsideButton(target: Target, name: Str, ...button) {
  var is_asking = false
  live is_marked = mark_on(studio.book, target) is not none
  live label = if @is_marked { "Count again" } else { "Set aside" }

  // Another tab can put a different pot in the chosen spot, and the answer wouldn't be about that.
  task drop_question {
    restart on target

    @is_asking = false
  }

  <button
    aria-label="{@label}: {name}"
    on.click={if @is_marked { save_mark(target, none) } else { @is_asking = true }}
    ...
  >
    {@label}
  </button>
  if @is_asking {
    <ReasonDialog target={target} name={name} on.close={@is_asking = false}/>
  }
}

// "No batch" has no button, as it can't be set aside.
pub view BatchSetAsideButton(batch: Str) {
  if BatchName.of(batch) is some(name) {
    <SetAsideButton class="small" target={:batch(name)} name="batch {name}"/>
  }
}

view ReasonDialog(target: Target, name: Str, on.close) {
  var typed = ""
  var problem: Text? = none

  fn submit() {
    reason = Reason.of(unicode.trim(@typed)) else {
      @problem = "Give a reason, such as “Wet wood”."
      return
    }

    save_mark(target, reason)
    on.close()
  }

  <FormDialog
    title="Set aside {name}"
    accept="Set aside"
    problem={@problem}
    on.submit={submit()}
    on.close={on.close()}
  >
    <p class="muted">
      "It stays in the book, but the map, the repairs and the recommendations leave it out until you count it again."
    </p>
    <label>"Reason" <input autofocus value={edit @typed}/></label>
  </FormDialog>
}
