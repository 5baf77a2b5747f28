// Tries the jobs on a farm, to see when they'd be done.
import ./jobs { Job, Plan }

pub type Machines = Int where 1 <= it <= 9999, "Give from 1 to 9,999 machines."

// Where and when a job runs, in seconds from the start.
pub data Slot { machine: Size, start: Int, end: Int }

// Takes the jobs in order, and starts each as early as it can.
pub fn schedule(plan: Plan, machines: Machines) -> List<Slot> {
  claim result.size == plan.jobs.size and is_feasible(result, plan.jobs, machines)
  claim every at in 0..result.size { starts_promptly(result, plan.jobs, at, machines) }

  var slots = List<Slot>(), free_at = List.filled(machines, 0)
  for job in plan.jobs {
    invariant every slot in slots { slot.end <= free_at[slot.machine] }
    invariant every machine, free in free_at {
      free == 0 or any slot in slots { slot.machine == machine and slot.end == free }
    }

    slot = next_slot(job, slots, free_at)
    free_at[slot.machine] = slot.end
    slots.push(slot)
  }

  slots
}

// Where a farm stands once it has been given some jobs, and when the last of those ends.
pub data Trial { free_at: List<Int>, end: Int }

// Schedules a plan on a farm whose machines are busy until `free_at`.
pub fn try_out(plan: Plan, take free_at: List<Int>) -> Trial {
  var slots = List<Slot>()
  for job in plan.jobs {
    slot = next_slot(job, slots, free_at)
    free_at[slot.machine] = slot.end
    slots.push(slot)
  }

  Trial { free_at, end: finish_time(slots) }
}

fn next_slot(job: Job, slots: [Slot], free_at: [Int]) -> Slot {
  ready = ready_time(job, slots)

  // Of the machines that could start equally soon, this takes the one that's been idle least.
  machine = free_at.find_min_by(free => (max(free, ready), -free)) else panic("there's no machine")
  start = max(free_at[machine], ready)
  Slot { machine, start, end: start + job.seconds }
}

// Each job gets its whole time, after those that it waits for, on a machine that's doing no other.
spec fn is_feasible(slots: [Slot], jobs: [Job], machines: Int) -> Bool {
  slots.size <= jobs.size and every at, slot in slots {
    slot.machine < machines
      and slot.end == slot.start + jobs[at].seconds
      and (every earlier in jobs[at].after { earlier < at and slots[earlier].end <= slot.start })
      and (every earlier in 0..at {
        slots[earlier].machine != slot.machine or slots[earlier].end <= slot.start
      })
  }
}

// A job starts at once, or as one that it waits for ends, or else the earlier jobs had every
// machine.
spec fn starts_promptly(slots: [Slot], jobs: [Job], at: Int, machines: Int) -> Bool {
  if not (0 <= at < min(slots.size, jobs.size)) { return false }
  spec start = slots[at].start

  start >= 0
    and (start == 0
      or (any earlier in jobs[at].after { earlier < at and slots[earlier].end == start })
      or every machine in 0..machines {
        any earlier in 0..at {
          slots[earlier].machine == machine and slots[earlier].end >= start
        }
      })
}

fn ready_time(job: Job, slots: [Slot]) -> Int {
  claim every earlier in job.after { earlier < slots.size and slots[earlier].end <= result }
  claim result >= 0
    and (result == 0 or any earlier in job.after { slots.get(earlier)?.end == result })

  var ready = 0
  for earlier in job.after { ready = max(ready, slots[earlier].end) }
  ready
}

pub fn finish_time(slots: [Slot]) -> Int {
  claim every slot in slots { slot.end <= result }
  claim if slots.is_empty() {
    result == 0
  } else {
    any slot in slots { slot.end == result }
  }

  slots.map(slot => slot.end).max() else 0
}
