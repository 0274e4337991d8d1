// The state of the search for the best setting. It runs in a worker, so the page keeps its pace.
import worker
import ./evening { Evening }
import ./family { Activity, judged }
import ./search { Findings, Progress, Search }
import ./settings { Settings }

// How much is replayed between two reports of progress.
const stride_ms = 30_000

pub type Status = idle | running(Progress) | stopped | could_not_start | finished

pub var status = Status.idle
pub var findings: Findings? = none
pub var protected: List<Activity> = judged

pub fn start(evening: Evening, current: Settings) { carry_out(Search(evening, current)) }

action carry_out(search: Search) {
  skip if running

  @status = :running(search.progress())
  var kept = await worker.keep(() => search) else {
    @status = :could_not_start
    return
  }

  loop {
    (progress, found) = await kept.run((edit going) => {
      going.advance(stride_ms)
      (going.progress(), going.findings())
    })

    if found is not none {
      (@status, @findings) = (:finished, found)
      return
    }

    @status = :running(progress)
  }
}

pub fn stop() {
  carry_out.stop()
  @status = :stopped
}

pub fn clear() {
  carry_out.stop()
  (@status, @findings) = (:idle, none)
}

pub fn start_over() {
  clear()
  @protected = judged
}

pub fn protect(activity: Activity, is_protected: Bool) {
  @protected.retain(other => other != activity)
  if is_protected { @protected.push(activity) }
}
