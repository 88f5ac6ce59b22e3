import ./helpers { Few }

type Step = hold(Few) | begin_pause | end_pause(Few)

test "the footprint is the most that was held since the latest start of a pause that has ended" (
  steps: List<Step>,
) {
  // Each pause starts at a place in the history, and its serial is its place among the starts.
  var footprint = Footprint.new(), history: List<Size> = [0], starts = List<Size>(), since = 0
  for step in steps {
    match step {
      :hold(pages) => {
        footprint.note(pages)
        history.push(pages)
      }
      :begin_pause => {
        expect footprint.begin_pause(history[history.size - 1]) == starts.size
        starts.push(history.size - 1)
      }
      :end_pause(serial) => {
        footprint.end_pause(serial)
        if starts.get(serial) is some(start) { since = max(since, start) }
      }
    }

    expect history[since..].max() == footprint.pages
  }
}
