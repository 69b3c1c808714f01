// Which purposes have been reworded on their customer's screen, without their being told yet. It's
// kept outside the views, since a screen starts over if Back has shown it out of date.
import ../../share/wording { Opening, Terms }
import ../../src/choices { Choices, Topic }

// Both are by purpose id.
var on_screen = Map<Text, (Opening, Terms)>()
var reworded = Set<Text>()

var watch_count = 0

pub fn is_reworded(purpose_id: Str) -> Bool { @reworded.has(purpose_id) }

pub fn mark_told(purpose_id: Str) { _ = @reworded.swap_remove(purpose_id) }

// A screen that has questions draws this, with the ones that it shows.
pub view Watch(mine: Choices, shown: [Topic]) {
  task count_in {
    @watch_count += 1
    on_exit(() => { @watch_count -= 1 })
    await sleep(forever)
  }

  task compare {
    restart on mine, shown

    // If a purpose has left the notice, one that appears may be in its place.
    has_gap = @on_screen.any((id, _) => not mine.topics.any(it => it.question.purpose_id == id))
    wordings = Map.of(shown, it => (it.question.purpose_id, (mine.opening, it.terms)))
    for id, wording in wordings {
      is_swapped = if @on_screen.get(id) is some(before) { before != wording } else { has_gap }
      if is_swapped { _ = @reworded.add(id) }
    }

    @on_screen = wordings
  }
}

// Nothing is being read once the questions have gone, unless the same draw has brought others.
task forget {
  run while @watch_count == 0

  await next_draw()
  @on_screen.clear()
}
