// The person's own puzzle, as the browser keeps it, and the one that a link has brought.
import router
import storage
import widgets/toasts
import ./rules/attempt { Attempt }
import ./rules/creation { Creation, Edit }
import ./rules/puzzle { Puzzle }
import ./rules/puzzle_link

live saved = storage.slot("puzzle", Creation())

pub live own = @saved.value

pub fn credit(played: Attempt) {
  proved require played.source == :own and played.is_solved()

  @saved.change(it => it.credit(played))
}

pub fn apply(change: Edit) { @saved.change(it => it.apply(change)) }

pub var linked: Puzzle? = puzzle_link.read(router.query("puzzle") else "")

task warn_of_damaged_link {
  if router.query("puzzle") is not none and @linked is none {
    toasts.show("That puzzle link is damaged.", kind: :warning, duration: 0s)
  }
}
