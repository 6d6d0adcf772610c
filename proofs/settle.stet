// Why settling ends, and gives a true match. Nothing here is compiled.

part of settle

// What holds between any two tasks.
spec fn is_on_track(problem: Problem, progress: Progress, tasks: [Task]) -> Bool {
  is_sound(problem, progress, tasks)
    and progress.is_greedy(problem)
    and is_thorough(problem, progress, tasks)
}

// The copies so far are the start of a true match, which the tasks have room to finish.
spec fn is_sound(problem: Problem, progress: Progress, tasks: [Task]) -> Bool {
  progress.is_written(problem)
    and progress.keeps_shape(problem)
    and progress.has_room(problem, tasks)
    and are_stacked(problem, tasks)
    and progress.owes_only(problem, tasks)
}

spec fn Progress.is_written(self, problem: Problem) -> Bool {
  follows_pattern(problem.pattern, problem.roles, @draft.parents, @parts)
    and have_nodes(problem.document, problem.roles, @parts, @nodes)
    and are_candidates(problem, @parts, @nodes)
    and @nodes[0] is not none
}

// Whether `inner` is `outer` or is inside it.
spec fn Progress.encloses(self, outer: Int, inner: Int) -> Bool {
  0 <= outer <= inner < @draft.size() and (@draft.ends[outer] == 0 or inner < @draft.ends[outer])
}

// The nodes have the copies' ancestry and order, and `from` is inside the open ones and past the
// rest.
spec fn Progress.keeps_shape(self, problem: Problem) -> Bool {
  opaque

  require @is_written(problem)

  ends = problem.document.ends
  (every at in 0..@nodes.size {
    if @nodes[at] is some(node) {
      if @draft.ends[at] == 0 { node < @from <= ends[node] } else { ends[node] <= @from }
    }
  })
    and every first in 0..@nodes.size {
      every second in first + 1..@nodes.size {
        if @nodes[first] is some(a) and @nodes[second] is some(b) {
          a < b and @encloses(first, second) == (b < ends[a])
        }
      }
    }
}

// Returns where the room that's reserved for a task starts.
spec fn Task.start(self, problem: Problem) -> Int {
  is_needed =
    @part < problem.pattern.size() and (@step == :place or problem.roles[@part].mark.is_required)
  if is_needed { copy_start(problem, @part, @deadline) } else { @deadline }
}

// Each task's room is still free, inside the open nodes around it, and past the other open ones.
// Its part also comes after all that its parent has so far.
spec fn Progress.has_room(self, problem: Problem, tasks: [Task]) -> Bool {
  opaque

  require @is_written(problem)

  every task in tasks { @has_room_for(problem, task) }
}

spec fn Progress.has_room_for(self, problem: Problem, task: Task) -> Bool {
  require @is_written(problem)

  @draft.is_open(task.parent)
    and problem.pattern.is_child(task.part, @parts[task.parent])
    and @from <= task.start(problem)
    and task.deadline <= problem.document.size()
    and (every at in 0..@nodes.size {
      if @draft.ends[at] == 0 and @nodes[at] is some(node) {
        if at <= task.parent {
          task.deadline <= problem.document.ends[node]
        } else {
          problem.document.ends[node] <= task.start(problem)
        }
      }
    })
    and every at in 1..@parts.size {
      if @draft.parents[at] == task.parent { task.may_follow(problem, @parts[at]) }
    }
}

spec fn Task.may_follow(self, problem: Problem, part: Size) -> Bool {
  if @step == :count { part < @part } else { may_follow(problem.roles, part, @part) }
}

// Each task is for a place in the pattern and the document that's left of those under it.
spec fn are_stacked(problem: Problem, tasks: [Task]) -> Bool {
  opaque

  every i in 0..tasks.size {
    every j in i + 1..tasks.size { tasks[j].is_before(problem, tasks[i]) }
  }
}

spec fn Task.is_before(self, problem: Problem, later: Task) -> Bool {
  @deadline <= later.start(problem)
    and later.parent <= @parent
    and if later.parent == @parent { later.may_follow(problem, @part) }
}

// Each copy's required children have a copy or a task.
spec fn Progress.owes_only(self, problem: Problem, tasks: [Task]) -> Bool {
  opaque

  require @is_written(problem)

  every at in 0..@parts.size {
    every child in 0..problem.pattern.size() {
      if problem.pattern.is_child(child, @parts[at]) and problem.roles[child].mark.is_required {
        @has_begun(tasks, at, child)
      }
    }
  }
}

spec fn Progress.has_begun(self, tasks: [Task], outer: Int, child: Int) -> Bool {
  opaque

  require @parts.size == @draft.size()

  has_copy(@draft.parents, @parts, outer, child) or has_task(tasks, outer, child)
}

spec fn has_task(tasks: [Task], outer: Int, child: Int) -> Bool {
  any task in tasks { task.parent == outer and task.part == child }
}

// These say just what each step does.

spec fn Progress.has_closed(self, problem: Problem, before: Progress) -> Bool {
  require before.is_written(problem)

  closed = before.draft.current
  @parts == before.parts
    and @nodes == before.nodes
    and @deadlines == before.deadlines
    and @draft.parents == before.draft.parents
    and @draft.ends == before.draft.ends.with_item_at(closed, before.draft.size())
    and @draft.current == before.draft.parents[closed]
    and @from
      == if before.nodes[closed] is some(node) { problem.document.ends[node] } else { before.from }
}

spec fn Progress.has_opened(
  self,
  problem: Problem,
  before: Progress,
  task: Task,
  end: Int,
) -> Bool {
  require task.part < problem.pattern.size()

  at = before.draft.size()
  @parts == before.parts + [task.part]
    and @deadlines == before.deadlines + [task.deadline]
    and @nodes.size == at + 1
    and @nodes == before.nodes + [@nodes[at]]
    and @draft.parents == before.draft.parents + [task.parent]
    and @draft.ends == before.draft.ends + [0]
    and @draft.current == at
    and before.draft.current == task.parent
    and @from <= end <= task.deadline
    and @from <= children_start(problem, task.part, end)
    and (@nodes[at] is none) == problem.roles[task.part].is_group
    and if @nodes[at] is some(node) {
      problem.is_spot(task.part, node)
        and (every other in before.from..node { not problem.is_spot(task.part, other) })
        and before.from <= node
        and @from == node + 1
        and end == problem.document.ends[node]
    } else {
      @from == before.from and end == task.deadline
    }
}

spec fn are_planned(
  problem: Problem,
  tasks: [Task],
  rest: [Task],
  part: Int,
  parent: Int,
  end: Size,
) -> Bool {
  rest.is_prefix_of(tasks)
    and tasks.size <= rest.size + problem.pattern.size()
    and (every i in rest.size..tasks.size {
      tasks[i].step == :count
        and tasks[i].parent == parent
        and problem.pattern.is_child(tasks[i].part, part)
        and tasks[i].deadline == rest_start(problem, tasks[i].part, end)
        and every j in i + 1..tasks.size { tasks[j].part < tasks[i].part }
    })
    and every child in 0..problem.pattern.size() {
      if problem.pattern.is_child(child, part) { has_task(tasks, parent, child) }
    }
}

// The same, for the children from `first` on.
spec fn plans_are_for(
  problem: Problem,
  tasks: [Task],
  rest: [Task],
  children: [Size],
  first: Int,
  parent: Int,
  end: Size,
) -> Bool {
  0 <= first
    and rest.is_prefix_of(tasks)
    and tasks.size == rest.size + children.size - first
    and every i in rest.size..tasks.size {
      tasks[i].step == :count
        and tasks[i].parent == parent
        and tasks[i].part == children[rest.size + children.size - 1 - i]
        and 0 < tasks[i].part < problem.pattern.size()
        and tasks[i].deadline == rest_start(problem, tasks[i].part, end)
    }
}

proof fn all_are_planned(
  problem: Problem,
  tasks: [Task],
  rest: [Task],
  children: [Size],
  part: Size,
  parent: Int,
  end: Size,
) {
  require part < problem.pattern.size(),
    are_children(problem.pattern, part, children, problem.pattern.ends[part])
  require plans_are_for(problem, tasks, rest, children, 0, parent, end)
  claim are_planned(problem, tasks, rest, part, parent, end)
}

// Each of the task's copies ends where the one to its right can start.
spec fn are_counted(problem: Problem, tasks: [Task], rest: [Task], task: Task, from: Int) -> Bool {
  require task.part < problem.pattern.size()

  rest.is_prefix_of(tasks)
    and tasks.size <= rest.size + task.deadline
    and (problem.roles[task.part].mark.repeats or tasks.size <= rest.size + 1)
    and every i in rest.size..tasks.size {
      tasks[i].step == :place
        and tasks[i].parent == task.parent
        and tasks[i].part == task.part
        and tasks[i].deadline
          == (if i == rest.size { task.deadline } else { tasks[i - 1].start(problem) })
        and from <= tasks[i].start(problem)
        and tasks[i].deadline <= task.deadline
        and every j in i + 1..tasks.size { tasks[j].deadline <= tasks[i].start(problem) }
    }
}

// Whether a further copy is allowed, and would have to end by `deadline`.
spec fn leave_room_until(
  problem: Problem,
  tasks: [Task],
  rest: [Task],
  task: Task,
  deadline: Int,
) -> Bool {
  require task.part < problem.pattern.size()

  if tasks.size <= rest.size { return deadline == task.deadline }
  problem.roles[task.part].mark.repeats
    and deadline == tasks[tasks.size - 1].start(problem)
    and tasks.size + deadline <= rest.size + task.deadline
    and every i in rest.size..tasks.size { deadline <= tasks[i].start(problem) }
}

// Whether a further copy is either not allowed or has no room.
spec fn are_enough(problem: Problem, tasks: [Task], rest: [Task], task: Task, from: Int) -> Bool {
  require task.part < problem.pattern.size()

  if tasks.size <= rest.size { return copy_start(problem, task.part, task.deadline) < from }
  not problem.roles[task.part].mark.repeats
    or copy_start(problem, task.part, tasks[tasks.size - 1].start(problem)) < from
}

// A copy that has room has a spot there, and its first spot has room for its children.
proof fn first_spot_has_room(
  problem: Problem,
  spots: BitSet,
  part: Int,
  from: Size,
  deadline: Size,
  next: Size?,
) {
  require 0 <= part < problem.pattern.size(), not problem.roles[part].is_group
  require every other: Int { spots.has(other) == problem.is_spot(part, other) }
  require is_first(spots, from, next), from <= copy_start(problem, part, deadline)
  claim next is some(node)
    and problem.is_spot(part, node)
    and problem.document.ends[node] <= deadline
    and node < children_start(problem, part, problem.document.ends[node])

  if next is some(node) {
    fits_until_start(problem, part + 1, problem.pattern.ends[part], problem.document.ends[node])
  }
}

proof fn closing_is_sound(problem: Problem, before: Progress, after: Progress, tasks: [Task]) {
  require is_sound(problem, before, tasks), after.has_closed(problem, before)
  require every task in tasks { task.parent < before.draft.current }
  claim is_sound(problem, after, tasks)
}

proof fn top_task_is_first(problem: Problem, progress: Progress, rest: [Task], task: Task) {
  require is_sound(problem, progress, rest + [task])
  claim progress.has_room_for(problem, task), are_stacked(problem, rest)
  claim every later in rest {
    progress.has_room_for(problem, later) and task.is_before(problem, later)
  }
}

proof fn counting_is_sound(
  problem: Problem,
  progress: Progress,
  rest: [Task],
  task: Task,
  tasks: [Task],
) {
  require is_sound(problem, progress, rest + [task]),
    task.step == :count,
    progress.draft.current == task.parent
  require task.part < problem.pattern.size()
  require are_counted(problem, tasks, rest, task, progress.from),
    are_enough(problem, tasks, rest, task, progress.from)
  claim is_sound(problem, progress, tasks)

  top_task_is_first(problem, progress, rest, task)

  counting_keeps_tasks(problem, progress, rest, task, tasks)
}

proof fn counting_keeps_tasks(
  problem: Problem,
  progress: Progress,
  rest: [Task],
  task: Task,
  tasks: [Task],
) {
  require progress.parts.size == progress.draft.size(), task.part < problem.pattern.size()
  require are_counted(problem, tasks, rest, task, progress.from)
  claim every at in 0..progress.parts.size {
    every child in 0..problem.pattern.size() {
      if progress.has_begun(rest + [task], at, child) {
        progress.has_begun(tasks, at, child)
          or (at == task.parent and child == task.part and tasks.size == rest.size)
      }
    }
  }
}

// The children's rooms are side by side, within the room of their parent's core.
proof fn plans_are_in_order(
  problem: Problem,
  tasks: [Task],
  rest: [Task],
  part: Int,
  parent: Int,
  end: Size,
) {
  require 0 <= part < problem.pattern.size(), are_planned(problem, tasks, rest, part, parent, end)
  claim every i in rest.size..tasks.size {
    children_start(problem, part, end) <= tasks[i].start(problem)
      and every j in i + 1..tasks.size { tasks[j].is_before(problem, tasks[i]) }
  } by {
    child_takes_its_turn(problem, tasks[i].part, end)
  }
}

proof fn placing_is_sound(
  problem: Problem,
  before: Progress,
  after: Progress,
  rest: [Task],
  task: Task,
  tasks: [Task],
  end: Size,
) {
  require is_sound(problem, before, rest + [task]),
    task.step == :place,
    task.part < problem.pattern.size()
  require after.has_opened(problem, before, task, end)
  require are_planned(problem, tasks, rest, task.part, after.draft.current, end)
  claim is_sound(problem, after, tasks)

  top_task_is_first(problem, before, rest, task)
  opening_keeps_shape(problem, before, after, task, end)
  plans_are_in_order(problem, tasks, rest, task.part, after.draft.current, end)
  prove every i in 0..tasks.size { after.has_room_for(problem, tasks[i]) }

  placing_keeps_tasks(problem, before, after, rest, task, tasks, end)
}

proof fn opening_keeps_shape(
  problem: Problem,
  before: Progress,
  after: Progress,
  task: Task,
  end: Size,
) {
  require before.is_written(problem),
    before.keeps_shape(problem),
    before.has_room_for(problem, task)
  require after.has_opened(problem, before, task, end)
  claim after.is_written(problem) and after.keeps_shape(problem)
}

proof fn placing_keeps_tasks(
  problem: Problem,
  before: Progress,
  after: Progress,
  rest: [Task],
  task: Task,
  tasks: [Task],
  end: Size,
) {
  require before.parts.size == before.draft.size(), task.part < problem.pattern.size()
  require after.has_opened(problem, before, task, end)
  require are_planned(problem, tasks, rest, task.part, after.draft.current, end)
  claim every at in 0..before.parts.size {
    every child in 0..problem.pattern.size() {
      if before.has_begun(rest + [task], at, child) { after.has_begun(tasks, at, child) }
    }
  }

  claim every child in 0..problem.pattern.size() {
    if problem.pattern.is_child(child, task.part) {
      after.has_begun(tasks, before.parts.size, child)
    }
  }
}

spec fn Progress.has_become(self, copies: Copies) -> Bool {
  @draft.current == 0
    and copies.parts == @parts
    and copies.nodes == @nodes
    and copies.shape.parents == @draft.parents
    and copies.shape.ends == @draft.ends.with_item_at(0, @draft.size())
}

proof fn finishing_is_sound(problem: Problem, progress: Progress, copies: Copies) {
  require is_sound(problem, progress, []), progress.has_become(copies)
  claim is_true_match(problem, copies)
}

// Returns a bound on the steps that some tasks can lead to. A task gives way to fewer than `most`
// others, and those are for a later part, or for a later step of the same part.
spec fn work_left(problem: Problem, tasks: [Task]) -> Int {
  opaque

  decreases tasks.size
  claim result >= 0

  task = tasks.last() else return 0
  work_left(problem, tasks[..tasks.size - 1]) + weight(problem, task.rank(problem))
}

spec fn Task.rank(self, problem: Problem) -> Int {
  2 * (problem.pattern.size() - @part) + if @step == :count { 1 } else { 0 }
}

spec fn weight(problem: Problem, rank: Int) -> Int {
  opaque

  decreases max(rank, 0)
  claim result >= 1

  if rank <= 0 {
    1
  } else {
    (problem.pattern.size() + problem.document.size()) * weight(problem, rank - 1) + 1
  }
}

proof fn weight_rises(problem: Problem, low: Int, high: Int) {
  require low <= high
  decreases high - low
  claim weight(problem, low) <= weight(problem, high)

  if low < high { weight_rises(problem, low, high - 1) }
}

proof fn added_work(problem: Problem, rest: [Task], tasks: [Task], rank: Int) {
  require rest.is_prefix_of(tasks),
    every i in rest.size..tasks.size { tasks[i].rank(problem) <= rank }
  decreases tasks.size
  claim work_left(problem, tasks)
    <= work_left(problem, rest) + (tasks.size - rest.size) * weight(problem, rank)

  if tasks.size > rest.size {
    added_work(problem, rest, tasks[..tasks.size - 1], rank)
    weight_rises(problem, tasks[tasks.size - 1].rank(problem), rank)
  }
}

proof fn work_shrinks(problem: Problem, rest: [Task], task: Task, tasks: [Task]) {
  require task.part < problem.pattern.size(), rest.is_prefix_of(tasks)
  require tasks.size - rest.size <= problem.pattern.size() + problem.document.size()
  require every i in rest.size..tasks.size { tasks[i].rank(problem) < task.rank(problem) }
  claim work_left(problem, tasks) < work_left(problem, rest + [task])

  added_work(problem, rest, tasks, task.rank(problem) - 1)
}
