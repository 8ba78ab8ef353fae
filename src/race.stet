// Runs methods against each other on helper threads, so that a long search holds up no other call.
import big { Integer }
import cores
import queue
import tasks
import ./formula { Formula }
import ./method { Method }
import ./relation { TooLarge }

pub type Finding = found(Formula) | nothing | gave_up

// The race was canceled, so some methods have no finding.
pub data Interrupted {}

// Calls `report` in this task with each method's finding, as soon as it's ready.
pub fn run<E: Copy>(
  methods: [Method],
  terms: [Integer],
  first_index: Size,
  report: fn(Method, take Finding) fails E,
) {
  queue.Queue<(Method, Finding)>.new(Method.all.size).with_handle(findings => {
    _ = tasks.all(
      () => {
        for _ in methods {
          :ok((method, finding)) = queue.pop(findings) else fail Interrupted {}
          report(method, finding)
        }
      },
      () => tasks.each_index(methods.size, at => {
        method = methods[at]
        finding = cores.compute(() => attempt(method, terms, first_index)) else fail Interrupted {}
        if not queue.put(findings, (method, finding)) { fail Interrupted {} }
      }),
    )
  })
}

fn attempt(method: Method, terms: [Integer], first_index: Size) -> Finding {
  fitted = method.fit(terms, first_index) catch TooLarge { .. } { return :gave_up }
  if fitted is some(formula) { :found(formula) } else { :nothing }
}
