// Why the table still summarizes its readings once a new square is in, and has been sorted or
// merged.

part of signalmap

proof fn square_is_started(before: [Row], added: Row, after: [Row], history: [Row], reading: Row) {
  spec grown = before + [added]

  require are_apart(before), summarizes(before, history), row.is_clear(added.key, before)
  require key.holds(added.key, reading.key), added.tally == reading.tally
  require is_permutation(after, grown) or (are_apart(after) and summarizes(after, grown))

  claim summarizes(after, history + [reading])
  claim if is_permutation(after, grown) {
    count_in(after) == count_in(grown) and every each in after { grown.has(each) }
  }

  summaries.readings_start_row(before, added, history, [reading])
  if is_permutation(after, grown) {
    permutation_has_same_items(after, grown)
  } else {
    summaries.summaries_chain(after, grown, history + [reading])
  }
}
