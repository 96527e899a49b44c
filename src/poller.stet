// Fetches the list of revisions, and shares it with the machines' tasks.
import system { unquoted_line }
import tasks
import ./config { Config }
import ./revisions { Revisions }
import ./shell
import ./store

// `version` goes up whenever the list changes.
pub data Edition { version: Int, list: Frozen<Revisions> }

pub shared port Board = Noticeboard { latest, version, post }

pub type Noticeboard { edition: Edition }

const posted = tasks.Notify.new()

pub fn Noticeboard.new(take list: Revisions) -> Noticeboard {
  Noticeboard { edition: Edition { version: 0, list: Frozen.of(list) } }
}

fn Noticeboard.latest(self) -> Edition { @edition }
fn Noticeboard.version(self) -> Int { @edition.version }

fn Noticeboard.post(edit self, take list: Frozen<Revisions>) {
  @edition = Edition { version: @edition.version + 1, list }
  posted.wake_all()
}

// Returns false if the task is canceled first.
pub fn wait_for_change(seen_version: Int) -> Bool {
  posted.wait_until(forever, () => Board.version() != seen_version)
}

pub fn keep_polling(setup: Config, state: Path) {
  while tasks.sleep(setup.poll_seconds) is :woke { _ = poll(setup, state) }
}

// Returns false, having logged why, if the command didn't give a usable list.
pub fn poll(setup: Config, state: Path) -> Bool {
  output = match shell.run(setup.revisions, [], setup.poll_timeout_seconds) {
    :succeeded(printed) => printed
    :failed(detail) | :hung(detail) => {
      Log.line("couldn't list the revisions: {unquoted_line(detail)}")
      return false
    }
  }

  // A pipeline can fail and still exit with 0.
  listing = output.utf8_lossy()
  if listing.is_blank() {
    Log.line("ignored the list of revisions: it's empty")
    return false
  }

  var list = Board.latest().list.into_owned()
  has_changed = list.merge(listing) catch e {
    Log.line("ignored the list of revisions: {e}")
    return false
  }

  if has_changed {
    // Saving comes first, so that no saved turn is of a revision that a crash then forgets.
    store.save_revisions(state, list)
    Board.post(Frozen.of(list))
  }

  true
}
