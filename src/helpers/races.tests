// Two people acting at once.
import calls { ExportCall }
import tasks
import server/scenarios { TestClient, wait }

// Sends two calls at the same time, and returns whether each was saved. The test is run again for
// each order that they could be served in. If the first is slow, the second arrives while the first
// is still being sent.
pub fn race<A: Owned, B: Owned>(
  first: TestClient,
  first_call: ExportCall<A>,
  second: TestClient,
  second_call: ExportCall<B>,
  is_first_slow: Bool = false,
) -> List<Bool> {
  sender = if is_first_slow { first.with_slow_body(2s) } else { first }
  simulate(only: [], () => tasks.map_index(2, i => {
    if i == 0 { return sender.post_call(first_call).status() == 200 }
    if is_first_slow { wait(1s) }
    second.post_call(second_call).status() == 200
  }))
}
