// Chooses the copies of a pattern's parts, in each branch where its core fits.
//
// Room is reserved from right to left, and nodes are chosen from left to right. Putting all that's
// required or already counted as far right as it'll go gives each child a *limit*, which it has to
// end by. The child then gets as many copies as fit between that and the nodes that are taken.
//
// Each step reads only the stretch between those two. No node is in more than two of a child's
// stretches, since a third would mean that a repeated group around the child had room for another
// copy. So the time is in proportion to parts × nodes, however many copies there are.

import bitset { BitSet }
import ./search { Problem }
import ./shape { Draft, Shape }

// A pattern written out with the copies that it has in one branch. They make a tree, in which the
// copy with the number `at` is of `parts[at]`, and has `nodes[at]` unless it's a group's.
pub data Copies { shape: Shape, parts: List<Size>, nodes: List<Size?> }

// Returns the copies in each of the smallest branches that contain the pattern's core.
pub fn all_copies(problem: Problem) -> List<Copies> {
  guide = Guide {
    problem,
    spots: problem.all_spots(),
    children: children_of_each(problem.pattern),
    next_required: next_required_of_each(problem),
  }

  guide.spots[0].list().map(branch => settle(guide, branch))
}

// What's worked out once, for all the branches.
data Guide {
  problem: read Problem,
  spots: List<BitSet>,
  children: List<List<Size>>,
  next_required: List<Size>,
}

fn children_of_each(pattern: Shape) -> List<List<Size>> {
  var children = List.filled(pattern.size(), List<Size>())
  for part in 1..pattern.size() { children[pattern.parents[part]].push(part) }
  children
}

// Returns the part that's reached from each position, by skipping what's optional and entering
// groups. Without it, each of many nested groups would walk through all those inside it.
fn next_required_of_each(problem: Problem) -> List<Size> {
  size = problem.pattern.size()
  var next = List.filled(size + 1, size)
  for part in reverse 0..size {
    next[part] = if not problem.roles[part].mark.is_required {
      next[problem.pattern.ends[part]]
    } else if problem.roles[part].is_group {
      next[part + 1]
    } else {
      part
    }
  }

  next
}

// Returns the part's last spot that lies wholly within from..limit.
fn Guide.last_spot(self, part: Size, from: Size, limit: Size) -> Size? {
  for node in reverse from..limit {
    if @spots[part].has(node) and @problem.document.ends[node] <= limit { return node }
  }

  none
}

// Returns the parts that take a group's place in the core.
fn Guide.core_members(self, group: Size) -> List<Size> {
  var members = List<Size>(), member = @next_required[group + 1]
  while member < @problem.pattern.ends[group] {
    members.push(member)
    member = @next_required[@problem.pattern.ends[member]]
  }

  members
}

// Returns how late the core of one copy of the part can start, if it fits within from..limit.
fn Guide.latest_start(self, part: Size, from: Size, limit: Size) -> Size? {
  if not @problem.roles[part].is_group { return @last_spot(part, from, limit) }

  var start = limit
  for member in reverse @core_members(part) { start = try @last_spot(member, from, start) }
  start
}

// Work that's left inside the copy `parent`: to count a part's copies, or to place one of them.
data Task { step: Step, part: Size, parent: Size, limit: Size }
type Step = count | place

// The copies so far, and the tasks that are left, with the next one last. The nodes before `from`
// have been taken or passed over.
data Progress { draft: Draft, parts: List<Size>, nodes: List<Size?>, from: Size, tasks: List<Task> }

fn settle(guide: Guide, branch: Size) -> Copies {
  var progress = Progress {
    draft: Draft.new(),
    parts: [0],
    nodes: [branch],
    from: branch + 1,
    tasks: [],
  }

  progress.plan_children(guide, guide.problem.document.ends[branch])
  while progress.tasks.pop() is some(task) {
    progress.return_to(guide, task.parent)
    match task.step {
      :count => progress.count(guide, task)
      :place => progress.place(guide, task)
    }
  }

  progress.return_to(guide, 0)
  Progress { draft, parts, nodes, .. } = take progress
  Copies { shape: draft.finish(), parts, nodes }
}

// Closes the open copies inside `parent`, and moves past their nodes.
fn Progress.return_to(edit self, guide: Guide, parent: Size) {
  while @draft.current > parent {
    if @nodes[@draft.current] is some(node) { @from = guide.problem.document.ends[node] }
    @draft.close()
  }
}

// Adds a task for each child of the newest copy, which leaves room for the required ones after it.
fn Progress.plan_children(edit self, guide: Guide, end: Size) {
  parent = @draft.current
  var limit = end
  for part in reverse guide.children[@parts[parent]] {
    @tasks.push(Task { step: :count, part, parent, limit })
    if guide.problem.roles[part].mark.is_required {
      limit = guide.latest_start(part, @from, limit) else panic("a copy has room for its core")
    }
  }
}

// Adds a task for each copy that the part has room for, which leaves room for the copies after it.
fn Progress.count(edit self, guide: Guide, task: Task) {
  var limit = task.limit
  while guide.latest_start(task.part, @from, limit) is some(start) {
    @tasks.push(Task { ..task, step: :place, limit })
    if not guide.problem.roles[task.part].mark.repeats { break }
    limit = start
  }
}

// Opens a copy. A part's takes its first spot that's left, which is the one that finishes earliest.
fn Progress.place(edit self, guide: Guide, task: Task) {
  @draft.open()
  @parts.push(task.part)
  if guide.problem.roles[task.part].is_group {
    @nodes.push(none)
    @plan_children(guide, task.limit)
  } else {
    node = guide.spots[task.part].first_from(@from) else panic("a copy that was counted has room")
    @nodes.push(node)
    @from = node + 1
    @plan_children(guide, guide.problem.document.ends[node])
  }
}
