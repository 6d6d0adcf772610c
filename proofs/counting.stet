// Why settling tries each deadline that a copy could have. Nothing here is compiled.

part of settle

// Returns where a copy's children have to end by.
spec fn Progress.end_of(self, problem: Problem, at: Int) -> Size {
  require @has_deadlines(problem), 0 <= at < @parts.size

  if @nodes[at] is some(node) { problem.document.ends[node] } else { @deadlines[at] }
}

spec fn Progress.has_deadlines(self, problem: Problem) -> Bool {
  @is_written(problem) and @deadlines.size == @parts.size
}

// Returns the deadline of the child's last copy in `outer`.
spec fn Progress.last_deadline(self, problem: Problem, outer: Int, child: Int) -> Int {
  require @has_deadlines(problem), 0 <= outer < @parts.size, 0 < child < problem.pattern.size()

  rest_start(problem, child, @end_of(problem, outer))
}

spec fn Progress.is_copy_in(self, at: Int, outer: Int, child: Int) -> Bool {
  0 < at < min(@parts.size, @draft.size()) and @draft.parents[at] == outer and @parts[at] == child
}

// Whether the copies before `stop` would come before any copy of the child in `outer`.
spec fn Progress.precedes(self, stop: Int, outer: Int, child: Int) -> Bool {
  opaque

  stop <= @parts.size and @encloses(outer, stop - 1) and every at in 1..stop {
    if @draft.parents[at] == outer { @parts[at] < child }
  }
}

// Whether a position was taken before the child's turn came.
spec fn Progress.was_taken(self, problem: Problem, outer: Int, child: Int, position: Int) -> Bool {
  opaque

  any stop in 0..=@parts.size {
    @precedes(stop, outer, child) and @is_taken(problem, stop, outer, position)
  }
}

// Whether the child has a copy before `stop` with this deadline, or had no room for one.
spec fn Progress.has_tried(
  self,
  problem: Problem,
  stop: Int,
  outer: Int,
  child: Int,
  deadline: Int,
) -> Bool {
  opaque

  require @has_deadlines(problem), 0 <= child < problem.pattern.size(), -1 <= deadline

  @was_taken(problem, outer, child, copy_start(problem, child, deadline))
    or any at in 1..stop { @is_copy_in(at, outer, child) and @deadlines[at] == deadline }
}

// A child's deadlines make a chain. It begins with its last deadline, each next one is where a copy
// that ends at this one can start, and it only stops where its mark or a lack of room says so.
spec fn is_thorough(problem: Problem, progress: Progress, tasks: [Task]) -> Bool {
  opaque

  progress.has_deadlines(problem)
    and (every outer in 0..progress.parts.size {
      every child in 0..problem.pattern.size() {
        if problem.pattern.is_child(child, progress.parts[outer]) {
          progress.chain_begins(problem, tasks, outer, child)
        }
      }
    })
    and (every at in 1..progress.parts.size { progress.copy_is_linked(problem, tasks, at) })
    and every i in 0..tasks.size { progress.task_is_linked(problem, tasks, i) }
}

spec fn Progress.chain_begins(
  self,
  problem: Problem,
  tasks: [Task],
  outer: Int,
  child: Int,
) -> Bool {
  opaque

  require @has_deadlines(problem), 0 <= outer < @parts.size, 0 < child < problem.pattern.size()

  deadline = @last_deadline(problem, outer, child)
  @has_tried(problem, @parts.size, outer, child, deadline) or any task in tasks {
    task.parent == outer and task.part == child and task.deadline == deadline
  }
}

spec fn Task.places(self, outer: Int, child: Int) -> Bool {
  @step == :place and @parent == outer and @part == child
}

spec fn Progress.copy_is_linked(self, problem: Problem, tasks: [Task], at: Int) -> Bool {
  opaque

  require @has_deadlines(problem), 0 < at < @parts.size

  outer = @draft.parents[at]
  part = @parts[at]
  deadline = @deadlines[at]
  @end_of(problem, at) <= deadline <= @end_of(problem, outer)
    and (if problem.roles[part].mark.repeats {
      @has_tried(problem, at, outer, part, copy_start(problem, part, deadline))
    })
    and (deadline == @last_deadline(problem, outer, part)
      or (any later in at + 1..@parts.size {
        @is_copy_in(later, outer, part) and deadline == copy_start(problem, part, @deadlines[later])
      })
      or any task in tasks { task.places(outer, part) and deadline == task.start(problem) })
}

spec fn Progress.task_is_linked(self, problem: Problem, tasks: [Task], i: Int) -> Bool {
  opaque

  require @has_deadlines(problem), 0 <= i < tasks.size

  task = tasks[i]
  task.parent < @parts.size
    and 0 < task.part < problem.pattern.size()
    and task.deadline <= @end_of(problem, task.parent)
    and (if task.step == :place and problem.roles[task.part].mark.repeats {
      @has_tried(problem, @parts.size, task.parent, task.part, task.start(problem))
        or (i + 1 < tasks.size
          and tasks[i + 1].places(task.parent, task.part)
          and tasks[i + 1].deadline == task.start(problem))
    })
    and (task.deadline == @last_deadline(problem, task.parent, task.part)
      or (i > 0
        and tasks[i - 1].places(task.parent, task.part)
        and task.deadline == tasks[i - 1].start(problem)))
}

spec fn Progress.keeps_deadlines(self, problem: Problem, before: Progress) -> Bool {
  @extends(problem, before)
    and @has_deadlines(problem)
    and before.has_deadlines(problem)
    and every at in 0..before.parts.size { @deadlines[at] == before.deadlines[at] }
}

proof fn stays_tried(
  problem: Problem,
  before: Progress,
  after: Progress,
  stop: Int,
  outer: Size,
  child: Size,
  deadline: Int,
) {
  require after.keeps_deadlines(problem, before),
    outer < before.parts.size,
    child < problem.pattern.size(),
    -1 <= deadline
  claim if before.has_tried(problem, stop, outer, child, deadline) {
    after.has_tried(problem, stop, outer, child, deadline)
      and after.has_tried(problem, after.parts.size, outer, child, deadline)
  }

  position = copy_start(problem, child, deadline)
  prove every first in 0..=before.parts.size {
    if before.precedes(first, outer, child) and before.is_taken(problem, first, outer, position) {
      after.was_taken(problem, outer, child, position)
    }
  }
}

// Opening or closing a copy breaks none of the links that there were.
proof fn links_are_kept(problem: Problem, before: Progress, after: Progress, tasks: [Task]) {
  require after.keeps_deadlines(problem, before), is_thorough(problem, before, tasks)

  spec size = before.parts.size

  claim every outer in 0..size {
    every child in 0..problem.pattern.size() {
      if problem.pattern.is_child(child, before.parts[outer]) {
        after.chain_begins(problem, tasks, outer, child)
      }
    }
  } by {
    prove before.chain_begins(problem, tasks, outer, child)
    stays_tried(
      problem,
      before,
      after,
      size,
      outer,
      child,
      before.last_deadline(problem, outer, child),
    )
  }

  claim every at in 1..size { after.copy_is_linked(problem, tasks, at) } by {
    start = copy_start(problem, before.parts[at], before.deadlines[at])
    stays_tried(problem, before, after, at, before.draft.parents[at], before.parts[at], start)
  }

  claim every i in 0..tasks.size { after.task_is_linked(problem, tasks, i) } by {
    task = tasks[i]
    stays_tried(problem, before, after, size, task.parent, task.part, task.start(problem))
  }
}

proof fn counting_is_thorough(
  problem: Problem,
  progress: Progress,
  rest: [Task],
  task: Task,
  tasks: [Task],
) {
  require progress.has_deadlines(problem),
    progress.is_greedy(problem),
    progress.has_room_for(problem, task)
  require is_thorough(problem, progress, rest + [task]),
    task.step == :count,
    progress.draft.current == task.parent
  require are_counted(problem, tasks, rest, task, progress.from),
    are_enough(problem, tasks, rest, task, progress.from)
  claim is_thorough(problem, progress, tasks)

  size = progress.parts.size
  earlier = rest + [task]
  prove progress.precedes(size, task.parent, task.part)
  prove every position in -1..progress.from {
    progress.was_taken(problem, task.parent, task.part, position)
  }

  prove every outer in 0..size {
    every child in 1..problem.pattern.size() {
      if progress.chain_begins(problem, earlier, outer, child) {
        progress.chain_begins(problem, tasks, outer, child)
      }
    }
  }
}

// A new copy's children each start with their last deadline.
proof fn plans_are_thorough(problem: Problem, progress: Progress, rest: [Task], tasks: [Task]) {
  spec at = progress.draft.current

  require progress.has_deadlines(problem), every task in rest { task.parent < at }
  require are_planned(problem, tasks, rest, progress.parts[at], at, progress.end_of(problem, at))

  claim every child in 0..problem.pattern.size() {
    if problem.pattern.is_child(child, progress.parts[at]) {
      progress.chain_begins(problem, tasks, at, child)
    }
  }

  claim every i in rest.size..tasks.size { progress.task_is_linked(problem, tasks, i) }
}

// The new copy takes its task's place in the chain.
proof fn placing_is_thorough(
  problem: Problem,
  before: Progress,
  after: Progress,
  rest: [Task],
  task: Task,
  tasks: [Task],
  end: Size,
) {
  require after.extends(problem, before), is_thorough(problem, before, rest + [task])
  require task.step == :place, task.part < problem.pattern.size()
  require after.has_opened(problem, before, task, end)
  require are_planned(problem, tasks, rest, task.part, after.draft.current, end)
  claim is_thorough(problem, after, tasks)

  size = before.parts.size
  earlier = rest + [task]
  links_are_kept(problem, before, after, earlier)

  plans_are_thorough(problem, after, rest, tasks)
  prove earlier[rest.size] == task, before.task_is_linked(problem, earlier, rest.size)
  stays_tried(problem, before, after, size, task.parent, task.part, task.start(problem))
  prove every outer in 0..size {
    every child in 1..problem.pattern.size() {
      if after.chain_begins(problem, earlier, outer, child) {
        after.chain_begins(problem, tasks, outer, child)
      }
    }
  }

  prove every at in 1..size { after.copy_is_linked(problem, tasks, at) }
}
