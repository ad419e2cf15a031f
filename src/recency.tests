type Id = Int where 0 <= it < 4
type Step = touch(Id) | remove(Id)

test "it agrees with a search for the earliest time" (steps: List<Step>) {
  var recency = Recency.new(4), heard_at = Map<Int, Int>()
  for now, step in steps {
    match step {
      :touch(id) => {
        recency.touch(id, now)
        heard_at[id] = now
      }
      :remove(id) => {
        recency.remove(id)
        _ = heard_at.swap_remove(id)
      }
    }

    entries = heard_at.entry_list()
    if entries.min_by(entry => entry.value) is some(oldest) {
      expect recency.oldest_before(oldest.value) is none
      expect recency.oldest_before(oldest.value + 1) == oldest.key
    } else {
      expect recency.oldest_before(now + 1) is none
    }
  }
}
