// Chooses the copies of a pattern's parts, in each branch where its core fits.
//
// Room is reserved from right to left, and nodes are chosen from left to right. Putting all that's
// required or already counted as far right as it'll go gives each child a *deadline*, which is the
// position in the document that it has to end by. The child then gets as many copies as fit between
// that and the nodes that are taken.
//
// Each step reads only the stretch between those two. No node is in more than two of a child's
// stretches, since a third would mean that a repeated group around the child had room for another
// copy. So the time is in proportion to parts × nodes, however many copies there are.

part proofs/counting, proofs/leftovers, proofs/rivals, proofs/room, proofs/settle

import bitset { BitSet }
import ./marks { are_allowed }
import ./search { Problem, is_first }
import ./shape { Draft, Shape }
import ./written_out { Copies, follows_pattern, has_copy, have_nodes, may_follow }

// Returns the copies in each of the smallest branches that contain the pattern's core, up to the
// limit.
internal fn all_copies(problem: Problem, limit: Size?) -> List<Copies> {
  proved require are_allowed(problem.roles, problem.pattern), problem.has_read_enough(limit)
  claim every copies in result { is_best_match(problem, copies) }
  claim result.size == problem.kept_branches(limit).size,
    every i, copies in result { copies.branch() == problem.branches()[i] }
  claim every i in 0..result.size {
    every j in i + 1..result.size {
      problem.document.ends[result[i].branch()] <= result[j].branch()
    }
  }

  claim every rival: Copies {
    if is_true_match(problem, rival) { is_found_or_cut(problem, limit, rival, result) }
  }

  claim never panics
  claim terminates

  guide = Guide {
    problem,
    spots: problem.all_spots(),
    children: List.filled_by(problem.pattern.size(), part => children_of(problem.pattern, part)),
    next_required: next_required_of_each(problem),
  }

  branches = problem.first_branches(guide.spots, limit)
  var all = List<Copies>()
  for done, branch in branches {
    // Each branch so far has its best match.
    invariant all.size == done
    invariant every i in 0..done {
      is_best_match(problem, all[i]) and all[i].branch() == branches[i]
    }

    all.push(guide.settle(branch))
  }

  proof rivals_have_spots(problem, limit, all)
  all
}

// Whether the rival has a result within its branch and none above it, or the limit was reached to
// its left.
pub spec fn is_found_or_cut(
  problem: Problem,
  limit: Size?,
  rival: Copies,
  results: [Copies],
) -> Bool {
  rival.is_no_deeper_than(results, problem.document)
    or (results.size == limit and rival.is_right_of(results, problem.document))
}

// Whether it's a match, and no other one finishes earlier or adds a copy to it.
pub spec fn is_best_match(problem: Problem, copies: Copies) -> Bool {
  is_true_match(problem, copies) and every rival: Copies {
    if is_true_match(problem, rival) {
      not rival.finishes_before(copies, problem.document) and not rival.adds_to(copies)
    }
  }
}

pub spec fn is_true_match(problem: Problem, copies: Copies) -> Bool {
  opaque

  copies.writes_out(problem.pattern, problem.roles)
    and copies.lies_in(problem.document, problem.roles)
    and copies.nodes[0] is not none
    and are_candidates(problem, copies.parts, copies.nodes)
}

pub spec fn are_candidates(problem: Problem, parts: [Size], nodes: [Size?]) -> Bool {
  require have_nodes(problem.document, problem.roles, parts, nodes)

  every at in 0..parts.size {
    if nodes[at] is some(node) { problem.candidates[parts[at]].has(node) }
  }
}

// What's worked out once, for all the branches.
data Guide {
  problem: read Problem,
  spots: List<BitSet>,
  children: List<List<Size>>,
  next_required: List<Size>,
}

fn children_of(pattern: Shape, part: Size) -> List<Size> {
  proved require part < pattern.size()
  claim are_children(pattern, part, result, pattern.ends[part])

  var children = List<Size>(), child = part + 1
  while child < pattern.ends[part] {
    children.push(child)
    child = pattern.ends[child]
  }

  children
}

// Returns the part that's reached from each position, by skipping what's optional and entering
// groups. Without it, each of many nested groups would walk through all those inside it.
fn next_required_of_each(problem: Problem) -> List<Size> {
  claim result.size == problem.pattern.size() + 1
  claim every part, next in result { next == first_required(problem, part) }

  size = problem.pattern.size()
  var next = List.filled(size + 1, size)
  for part in reverse 0..size {
    next[part] = if not problem.roles[part].mark.is_required {
      next[problem.pattern.ends[part]]
    } else if problem.roles[part].is_group {
      next[part + 1]
    } else {
      part
    }
  }

  next
}

// Returns the part's last spot that lies wholly within from..deadline.
fn Guide.last_spot(self, part: Size, from: Size, deadline: Size) -> Size? {
  proved require @is_right(), part < @problem.pattern.size(), deadline <= @problem.document.size()
  spec last = last_fit(@problem, part, deadline)

  claim if result is some(spot) { from <= spot and spot == last } else { last < from }

  for node in reverse from..deadline {
    invariant last < node

    if @spots[part].has(node) and @problem.document.ends[node] <= deadline { return node }
  }

  none
}

// Returns the parts that take a group's place in the core.
fn Guide.core_members(self, group: Size) -> List<Size> {
  proved require @is_right(), group < @problem.pattern.size()
  claim starts_core(@problem, group, result)
    and first_required(@problem, after_members(@problem, group, result, result.size))
      >= @problem.pattern.ends[group]

  var members = List<Size>(), member = @next_required[group + 1]
  while member < @problem.pattern.ends[group] {
    invariant member
      == first_required(@problem, after_members(@problem, group, members, members.size))
    decreases @problem.pattern.size() - member

    members.push(member)
    member = @next_required[@problem.pattern.ends[member]]
  }

  members
}

// Returns how late the core of one copy of the part can start, if it fits within from..deadline.
fn Guide.latest_start(self, part: Size, from: Size, deadline: Size) -> Size? {
  proved require @is_right(),
    part < @problem.pattern.size(),
    from <= deadline <= @problem.document.size()
  spec latest = copy_start(@problem, part, deadline)

  claim if result is some(start) { from <= start and start == latest } else { latest < from }

  if not @problem.roles[part].is_group { return @last_spot(part, from, deadline) }

  members = @core_members(part)
  proof skipping_keeps_start(
    @problem,
    after_members(@problem, part, members, members.size),
    @problem.pattern.ends[part],
    deadline,
  )
  var start = deadline
  for i, member in reverse members {
    invariant from <= start and start == members_start(@problem, part, members, i, deadline)

    proof member_takes_its_turn(@problem, part, members, i, deadline)
    start = try @last_spot(member, from, start)
  }

  start
}

// Work that's left inside the copy `parent`: to count a part's copies, or to place one of them.
data Task { step: Step, part: Size, parent: Size, deadline: Size }
type Step = count | place

// The copies so far. The nodes before `from` have been taken or passed over. The proofs keep the
// deadline that each copy had.
data Progress {
  draft: Draft,
  parts: List<Size>,
  nodes: List<Size?>,
  deadlines: ProofOnly<List<Size>>,
  from: Size,
}

// Returns the copies in a branch where the pattern's core fits.
fn Guide.settle(self, branch: Size) -> Copies {
  proved require @is_right(), @problem.is_spot(0, branch)

  // This takes time for each node of the branch, so the test has to have been asked about them all.
  proved require @problem.document.ends[branch] <= @problem.horizon
  claim is_best_match(@problem, result) and result.branch() == branch
  claim never panics
  claim terminates

  end = @problem.document.ends[branch]
  var progress = Progress {
    draft: Draft.new(),
    parts: [0],
    nodes: [branch],
    deadlines: proof_only([end]),
    from: branch + 1,
  }

  // The next task is last.
  var tasks = List<Task>()
  proof fits_until_start(@problem, 1, @problem.pattern.size(), end)
  @plan_children(progress, end, edit tasks)
  proof plans_are_in_order(@problem, tasks, [], 0, 0, end)
  while not tasks.is_empty() {
    // The copies so far begin the best match, and the tasks have room to finish it.
    invariant is_on_track(@problem, progress, tasks) and progress.nodes[0] == branch
    decreases work_left(@problem, tasks)

    @return_to_parent(edit progress, tasks)
    @do_next(edit progress, edit tasks)
  }

  @return_to_parent(edit progress, tasks)
  spec finished = progress
  Progress { draft, parts, nodes, .. } = take progress
  copies = Copies { shape: draft.finish(), parts, nodes }
  proof finishing_is_best(@problem, finished, copies)
  copies
}

// Closes the open copies inside the next task's parent, or else the root, and moves past their
// nodes.
fn Guide.return_to_parent(self, edit progress: Progress, tasks: [Task]) {
  proved require is_on_track(@problem, progress, tasks)
  claim is_on_track(@problem, progress, tasks) and progress.nodes == old progress.nodes
  claim progress.draft.current == (tasks.last()?.parent else 0)

  parent = tasks.last()?.parent else 0
  prove every task in tasks { task.parent <= parent }
  while progress.draft.current > parent {
    decreases progress.draft.current

    spec before = progress
    if progress.nodes[progress.draft.current] is some(node) {
      progress.from = @problem.document.ends[node]
    }

    progress.draft.close()
    proof closing_is_sound(@problem, before, progress, tasks)
    proof closing_is_greedy(@problem, before, progress)
    proof links_are_kept(@problem, before, progress, tasks)
  }
}

fn Guide.do_next(self, edit progress: Progress, edit tasks: List<Task>) {
  proved require @is_right(),
    is_on_track(@problem, progress, tasks),
    tasks.last()?.parent == progress.draft.current
  claim is_on_track(@problem, progress, tasks) and progress.nodes[0] == (old progress.nodes)[0]
  claim work_left(@problem, tasks) < work_left(@problem, old tasks)

  task = tasks.pop() else panic("there's a task left")
  spec rest = tasks
  match task.step {
    :count => {
      @plan_copies(task, progress.from, edit tasks)
      proof counting_is_sound(@problem, progress, rest, task, tasks)
      proof counting_is_thorough(@problem, progress, rest, task, tasks)
    }
    :place => {
      end = @open_copy(task, edit progress)
      @plan_children(progress, end, edit tasks)
      proof placing_is_sound(@problem, old progress, progress, rest, task, tasks, end)
      proof opening_is_greedy(@problem, old progress, progress, task, end)
      proof placing_is_thorough(@problem, old progress, progress, rest, task, tasks, end)
    }
  }

  proof work_shrinks(@problem, rest, task, tasks)
}

// Adds a task for each child of the newest copy, which leaves room for the required ones after it.
fn Guide.plan_children(self, progress: Progress, end: Size, edit tasks: List<Task>) {
  spec at = progress.draft.current

  proved require @is_right(), at < progress.parts.size, progress.parts[at] < @problem.pattern.size()
  proved require end <= @problem.document.size(),
    progress.from <= children_start(@problem, progress.parts[at], end)
  claim are_planned(@problem, tasks, old tasks, progress.parts[at], at, end)

  parent = progress.draft.current
  children = @children[progress.parts[parent]]
  var deadline = end
  for i, part in reverse children {
    invariant deadline <= end and (i == 0 or deadline == rest_start(@problem, children[i - 1], end))
    invariant plans_are_for(@problem, tasks, old tasks, children, i, parent, end)

    proof child_takes_its_turn(@problem, part, end)
    tasks.push(Task { step: :count, part, parent, deadline })
    if @problem.roles[part].mark.is_required {
      deadline =
        @latest_start(part, progress.from, deadline) else panic("a copy has room for its core")
    }
  }

  proof all_are_planned(@problem, tasks, old tasks, children, progress.parts[parent], parent, end)
}

// Adds a task for each copy that the part has room for, which leaves room for the copies after it.
fn Guide.plan_copies(self, task: Task, from: Size, edit tasks: List<Task>) {
  proved require @is_right(),
    task.part < @problem.pattern.size(),
    from <= task.deadline <= @problem.document.size()
  claim are_counted(@problem, tasks, old tasks, task, from)
  claim are_enough(@problem, tasks, old tasks, task, from)

  var deadline = task.deadline
  while @latest_start(task.part, from, deadline) is some(start) {
    invariant from <= deadline and leave_room_until(@problem, tasks, old tasks, task, deadline)
    decreases deadline

    proof copy_needs_room(@problem, task.part, deadline)
    tasks.push(Task { ..task, step: :place, deadline })
    if not @problem.roles[task.part].mark.repeats { break }
    deadline = start
  }
}

// Opens a copy, and returns where its children have to end by. A part's copy takes the first spot
// that's left, which is the one that finishes earliest.
fn Guide.open_copy(self, task: Task, edit progress: Progress) -> Size {
  proved require @is_right(), progress.is_written(@problem), progress.has_room_for(@problem, task)
  proved require task.step == :place, progress.draft.current == task.parent
  claim progress.has_opened(@problem, old progress, task, result)

  progress.draft.open()
  progress.parts.push(task.part)
  progress.deadlines = proof_only(progress.deadlines + [task.deadline])
  if @problem.roles[task.part].is_group {
    progress.nodes.push(none)
    return task.deadline
  }

  next = @spots[task.part].first_from(progress.from)
  proof first_spot_has_room(
    @problem,
    @spots[task.part],
    task.part,
    progress.from,
    task.deadline,
    next,
  )
  node = next else panic("a copy that was counted has room")
  progress.nodes.push(node)
  progress.from = node + 1
  @problem.document.ends[node]
}
