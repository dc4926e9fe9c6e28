// The person's own puzzle, as the browser keeps it.
import storage
import ./rules/attempt { Attempt }
import ./rules/creation { Creation, Edit }

live saved = storage.slot("puzzle", Creation())

pub live own = @saved.value

pub fn credit(played: Attempt) {
  proved require played.source == :own and played.is_solved()

  @saved.change(it => it.credit(played))
}

pub fn apply(change: Edit) { @saved.change(it => it.apply(change)) }
