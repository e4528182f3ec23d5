// Keeps a long document from holding up the other sessions.
import cores
import tasks
import server/listener { EndReason }

// Runs the work on another thread, and waits for its result.
pub fn in_background<R: Copy + Owned>(work: pure fn() -> R) -> R {
  claim if succeeds { result == work() }

  cores.compute(work)
    else fail if tasks.is_canceled() { EndReason.draining } else { EndReason.full }
}
