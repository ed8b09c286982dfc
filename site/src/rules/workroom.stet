// Shares the alterations among the tailors. Each job is done by one tailor, in one stretch.
import ./limits { Limits }
import ./plan { Booking }

// `tailor` is whoever has the job already.
pub data Job { minutes: Int, tailor: Size? = none }

// Sharing jobs out perfectly can take exponential time, so it's given up after this many tries.
const most_tries = 1000

// Returns a booking for each job, or none if no way was found to finish them all in time. Each
// tailor's jobs follow one another in the order given.
pub fn book(jobs: [Job], limits: Limits) -> List<Booking>? {
  if jobs.sum(job => job.minutes) > limits.tailors * limits.sewing_minutes { return none }
  tailors = leave_in_place(jobs, limits) else try deal_afresh(jobs, limits)

  var busy_until = List.filled(limits.tailors, 0), bookings = List<Booking>()
  for index, tailor in tailors {
    start = busy_until[tailor]
    busy_until[tailor] += jobs[index].minutes
    bookings.push(Booking { tailor, start, end: busy_until[tailor] })
  }

  bookings
}

// A tailor may have begun a job, so it's best if only the new ones are handed out.
fn leave_in_place(jobs: [Job], limits: Limits) -> List<Size>? {
  var loads = List.filled(limits.tailors, 0)
  kept = jobs.map(job => if job.tailor is some(tailor) and tailor < limits.tailors {
    job.tailor
  } else {
    none
  })

  for index, job in jobs {
    if kept[index] is some(tailor) { loads[tailor] += job.minutes }
  }

  var tailors = List<Size>()
  for index, job in jobs {
    tailor = kept[index] else least_busy(loads)
    if kept[index] is none { loads[tailor] += job.minutes }
    tailors.push(tailor)
  }

  if loads.all(load => load <= limits.sewing_minutes) { tailors } else { none }
}

fn least_busy(loads: [Int]) -> Size {
  loads.find_where(load => load == loads.min()) else panic("there's always a tailor")
}

// `order` has the jobs' indexes, longest first, and `spare` has each tailor's free minutes.
type Deal { order: List<Size>, spare: List<Int>, tailors: List<Size>, tries: Int = 0 }

fn deal_afresh(jobs: [Job], limits: Limits) -> List<Size>? {
  var deal = Deal {
    order: List.filled_by(jobs.size, index => Size(index)).sorted_by(index => -jobs[index].minutes),
    spare: List.filled(limits.tailors, Int(limits.sewing_minutes)),
    tailors: List.filled(jobs.size, 0),
  }

  if deal.finish(jobs, 0) { deal.tailors } else { none }
}

fn Deal.finish(edit self, jobs: [Job], dealt: Size) -> Bool {
  index = @order.get(dealt) else return true
  @tries += 1
  if @tries > most_tries { return false }

  minutes = jobs[index].minutes
  for tailor in 0..@spare.size {
    // Two tailors with the same time to spare are interchangeable.
    if @spare[tailor] < minutes or @spare[..tailor].has(@spare[tailor]) { continue }
    @spare[tailor] -= minutes
    @tailors[index] = tailor
    if @finish(jobs, dealt + 1) { return true }
    @spare[tailor] += minutes
  }

  false
}
