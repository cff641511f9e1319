// People who act at the same time.
import calls { ExportCall }
import tasks
import test_tabs { BrowserTab }
import server/scenarios { Reply, TestClient }

// Sends two people's calls at the same moment, in many orders, and gives whether each went through.
pub fn race<A: Owned, B: Owned>(
  one: TestClient,
  first: ExportCall<A>,
  other: TestClient,
  second: ExportCall<B>,
) -> List<Bool> {
  at_once(2, i => if i == 0 { one.post_call(first) } else { other.post_call(second) })
}

// The same for any number of people, each with the call at their position.
pub fn race_all<T: Owned>(people: [TestClient], attempts: [ExportCall<T>]) -> List<Bool> {
  at_once(people.size, i => people[i].post_call(attempts[i]))
}

fn at_once(count: Int, send: concurrent fn(Int) -> Reply) -> List<Bool> {
  simulate(only: [], () => tasks.map_index(count, i => send(i).status() == 200))
}

// When a colleague's change reaches the page: before the press, only after it, or while it's on its
// way.
type Timing = shown | unheard | overtaking

// Presses a form's button once, with a colleague's change at each Timing. `mutation` is the one
// that the button calls.
pub fn press_around_change(tab: BrowserTab, button: Str, mutation: Str, change: fn()) {
  timing = each(Timing.all)
  if timing is :unheard { tab.set_network(:offline) }
  if timing is :overtaking {
    tab.set_network(:late_request(4s), only: mutation)
    tab.click(button)
  }

  change()
  tab.set_network(:ok)
  if timing is not :overtaking { tab.click(button) }
}
