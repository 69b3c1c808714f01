// Stops a press once, if what it decides on has been swapped on the screen.
//
// A view with such a button has a `calls.deciding_on`, which notices a change that reaches that
// view. It misses one that makes the view start over, as when Back has shown a screen out of date.
// Remove and Restore only touch the draft, and leave it at that. Agree and Publish are saved for
// good, so each sends its decision through a guard here, which remembers outside the views.
import calls { Seen }
import router
import ../../share/refusals
import ../../share/wording { Explanation, Opening, Terms }
import ../../src/choices { Choices, Question, Topic }
import ../../src/publishing { Proposal }

// ## Agree

const swapped_message = "That wasn't saved, because the wording has changed since you opened it. Please read it and answer again."

// Both are by purpose id. One stays in `swapped` until its customer has been told.
var shown_wordings = Map<Text, (Opening, Terms)>()
var swapped = Set<Text>()

// Sends the answers to one purpose.
pub helper answer_guard() {
  // The view that has the `deciding_on` takes this as its key. It then starts over at each stop,
  // and so doesn't stop the next press for the same change.
  pub var stop_count = 0
  pub live is_sending = answer.running
  pub live can_agree = not answer.running and not pause.running

  pub action answer(seen: Seen<Question>, agrees: Bool) {
    skip if running

    id = copy seen.value.purpose_id
    if agrees and @swapped.swap_remove(id) {
      @stop_count += 1
      pause()
      fail calls.invalid(swapped_message)
    }

    _ = await Server.choices.answer(seen, agrees) catch refusal {
      // This tells them of the swap too, which `WatchWordings` sees once the new version is drawn.
      if agrees and refusals.is_for_replaced_notice(refusal) {
        await next_draw()
        _ = @swapped.swap_remove(id)
      }

      fail refusal
    }
  }

  // So that the rest of a double click doesn't agree.
  action pause() {
    restart if running

    await sleep(500ms)
  }
}

// How many `WatchWordings` are drawn. This isn't a Bool, since one screen's may start before the
// last screen's has ended.
var watcher_count = 0

// Notices the swaps. A screen that has questions draws this, with the ones that it shows.
pub view WatchWordings(mine: Choices, shown: [Topic]) {
  task count_in {
    @watcher_count += 1
    on_exit(() => { @watcher_count -= 1 })
    await sleep(forever)
  }

  task compare {
    restart on mine, shown

    // If a purpose has left the notice, one that appears may be in its place.
    has_gap =
      @shown_wordings.any((id, _) => not mine.topics.any(it => it.question.purpose_id == id))
    wordings = Map.of(shown, it => (it.question.purpose_id, (mine.opening, it.terms)))
    for id, wording in wordings {
      is_swapped = if @shown_wordings.get(id) is some(before) { before != wording } else { has_gap }
      if is_swapped { _ = @swapped.add(id) }
    }

    @shown_wordings = wordings
  }
}

// Nothing is being read once the questions have gone, unless the same draw has brought others.
task forget_wordings {
  run while @watcher_count == 0

  await next_draw()
  @shown_wordings.clear()
}

// ## Publish

var shown_proposal: Proposal? = none

// Publishes the draft that a review shows, and notices if Back has swapped it for another.
pub helper publish_guard(proposal: Proposal) {
  var swapped_out: Proposal? = if router.arrival is :back_forward and @shown_proposal != proposal {
    @shown_proposal
  } else {
    none
  }

  task remember {
    restart on proposal

    @shown_proposal = proposal
  }

  // After a swap this sends the earlier proposal, so that the server refuses it and says why.
  pub fn publish(seen: Seen<Proposal>, summary: Explanation) -> Int {
    // allow(unchecked-edit): that one is meant to be refused.
    sent = if @swapped_out is some(earlier) { Seen.of(earlier) } else { seen }
    await Server.publishing.publish(sent, summary) catch refusal {
      if refusal.code == "changed_elsewhere" { @swapped_out = none }
      fail refusal
    }
  }
}
