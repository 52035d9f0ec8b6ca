// Where the browser keeps the plan. saving.stet decides when it's written.
import storage
import ./plan { Plan }
import ./sample { sample_plan }

const plan_key = "plan"

pub helper plan_storage(on.outside_change) {
  // Unlike the usual area, :unsent outlasts a crash of the browser.
  live reader =
    storage.slot(plan_key, sample_plan(), area: :unsent, on.outside_change: on.outside_change())

  // One slot can't both read and write, since it stops following other tabs once a write has
  // failed.
  live writer = storage.slot(plan_key, sample_plan(), area: :unsent, shows_notice: false)

  // Older releases used the usual area, and their plan stands in until the first write. It isn't
  // copied over as the page opens, since after a crash that could overwrite a newer one that's
  // about to be put back.
  live older_reader = storage.slot(plan_key, sample_plan(), on.outside_change: on.outside_change())

  live uses_older = @reader.found is none and not @reader.is_unreadable

  pub live plan = if @uses_older { @older_reader.value } else { @reader.value }

  pub live is_unreadable = if @uses_older {
    @older_reader.is_unreadable
  } else {
    @reader.is_unreadable
  }

  // Returns false if the browser wouldn't keep it.
  pub fn write(next: Plan) -> Bool {
    @writer.set(next)
    not @writer.has_failed
  }

  pub fn read_again() {
    @reader.read_again()
    if @uses_older { @older_reader.read_again() }
  }
}

// What's there now, even if it can't be read or this tab hasn't yet been told of it.
pub fn stored_text() -> Text? {
  if Storage.get(:unsent, plan_key) is some(text) { text } else { Storage.get(:local, plan_key) }
}
