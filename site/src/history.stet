// The strokes that can be undone. Only a stroke changes a cover, so each is remembered by the works
// that stood before it.
import ./works { Works }

const most_strokes = 20

// `before` has the works that each stroke found, oldest first, and `latest` has those that the last
// one left. It's only their covers that matter, since the fund never goes back.
pub type History { pub readonly before: List<Works> = [], pub readonly latest: Works }
  claim @before.size <= 20

pub fn History.new(works: Works) -> History { History { latest: works } }

// Whether there's work that hasn't been recorded yet.
pub fn History.is_behind(self, works: Works) -> Bool {
  claim result == not works.has_covers_of(@latest)

  not works.changes_since(@latest).is_empty()
}

// Call this when a stroke ends. One that has changed no cover doesn't count.
pub fn History.record(edit self, works: Works) {
  claim has_recorded(old self, self, works)

  if not @is_behind(works) { return }
  if @before.size == most_strokes { _ = @before.remove(0) }
  @before.push(replace(edit @latest, works))
}

// A stroke that changed a cover joins the latest 19, and any other leaves the list as it was.
pub spec fn has_recorded(was: History, now: History, works: Works) -> Bool {
  kept = was.before[max(was.before.size - 19, 0)..]
  works.has_covers_of(now.latest)
    and (if works.has_covers_of(was.latest) {
      identical(now, was)
    } else {
      identical(now.before[..], kept + [was.latest])
    })
}

// Call this once the last stroke has been undone.
pub fn History.step_back(edit self) {
  proved require not @before.is_empty()
  claim identical(@before + [@latest], old @before)

  @latest = @before.remove(@before.size - 1)
}
