// Keeps one request's or one round's work from harming other calls.
import cores
import tasks
import server/listener

const max_cpu_per_turn = 20s  // several times what the hardest pin takes

// Runs long work on a helper thread, so that it doesn't hold up other connections. It returns none
// if that panics or goes over a limit, which would otherwise end the connection and all its calls.
pub fn contain<R: Copy + Owned, E: Copy>(
  work: pure fn() -> R fails E,
  max_cpu: Duration = max_cpu_per_turn,
) -> R? {
  tasks.isolated(limits: tasks.Limits { cpu: :total(max_cpu) }, () => {
    // A connection has no deadline, so only a shutdown cancels its work.
    cores.compute(work) else fail listener.EndReason.draining
  }) catch tasks.StopReport(report) {
    if report.reason is :canceled | :shutdown { fail listener.EndReason.draining }
    none
  }
}
