import json
import treesketch { Tree, find }
import ./outline { end_of, outline, tree_of }

test "a tree's nodes are numbered in document order" {
  tree = Tree("a", [Tree("b", [Tree("c"), Tree("d")]), Tree("e")])
  nodes = List.filled_by(tree.size(), node => node)
  expect nodes.map(node => tree.value(node)) == ["a", "b", "c", "d", "e"]
  expect nodes.map(node => tree.end(node)) == [5, 4, 3, 4, 5]
  expect nodes.map(node => tree.parent(node)) == [none, 0, 1, 1, 0]
  expect nodes.map(node => tree.children(node)) == [[1, 4], [2, 3], [], [], []]
}

test "a root alone is a tree" {
  tree = Tree(7)
  expect tree.size() == 1 and tree.value(0) == 7 and tree.end(0) == 1
  expect tree.parent(0) is none and tree.children(0).is_empty()
}

test "a tree reads back as the outline that it was made from" (root: u8, rest: List<(u8, u8)>) {
  lines = outline(root, rest)
  tree = tree_of(lines)
  expect tree.size() == lines.size
  for node, line in lines {
    expect tree.value(node) == line.label and tree.end(node) == end_of(lines, node)
    expect tree.parent(node) == lines[..node].find_last_where(above => above.depth < line.depth)

    below = List.filled_by(end_of(lines, node) - node - 1, i => node + 1 + i)
    expect tree.children(node).map(Int) == below.filter(at => lines[at].depth == line.depth + 1)
  }
}

test "a tree can be made by following ids" (root: u8, rest: List<(u8, u8)>) {
  original = tree_of(outline(root, rest))
  ids = Tree<Size>.of(0, node => original.children(node))
  expect ids.size() == original.size()
  for node in 0..ids.size() {
    expect ids.value(node) == node
    expect ids.end(node) == original.end(node) and ids.parent(node) == original.parent(node)
  }
}

data Element { name: Text, children: List<Element> = [] }

fn borrow_children(element: Element) -> List<read Element> {
  var children = List<read Element>()
  for child in element.children { children.push(child) }
  children
}

test "a tree can borrow the nodes of a caller's own type" {
  wrapper = Element { name: "div", children: [Element { name: "price" }] }
  page = Element { name: "section", children: [Element { name: "h2" }, wrapper] }
  document = Tree<read Element>.of(page, element => borrow_children(element))
  pattern = Tree("section", [Tree("h2"), Tree("price")])
  [only] = find(pattern, document, (name, element) => element.name == name) else panic("no match")
  expect only.nodes == [0, 1, 3] and document.value(3).name == "price"
}

fn json_children(node: json.Node) -> List<json.Node> {
  if node.as_object() is some(members) { return members.map(member => member.value) }
  if node.as_list() is some(items) { items.list() } else { [] }
}

test "a tree can be made of a parsed JSON document" {
  parsed = json.parse(`{"data": [{"name": "kettle", "offer": {"was": 30, "now": 24}}]}`)
  document = Tree.of(parsed.root(), node => json_children(node))
  pattern = Tree("any", [Tree("text"), Tree("int"), Tree("int")])
  matches = find(pattern, document, (kind, node) => match kind {
    "text" => node.as_text() is not none
    "int" => node.as_int() is not none
    else => true
  })

  expect matches.size == 1
  expect matches[0].nodes[1..].map(node => document.value(node).json()) == [`"kettle"`, "30", "24"]
}

data NoSuchId { id: Int }

test "a failure to list a node's children is passed on" {
  expect Tree.of(1, id => if id < 3 { [id + 1] } else { fail NoSuchId { id } }) fails NoSuchId {
    id: 3,
  }
}

test "a node that's reached twice becomes two nodes" {
  diamond = Tree.of('a', label => match label {
    'a' => ['b', 'c']
    'b' | 'c' => ['d']
    else => []
  })

  expect List.filled_by(diamond.size(), node => diamond.value(node)) == ['a', 'b', 'd', 'c', 'd']
  expect List.filled_by(diamond.size(), node => diamond.parent(node)) == [none, 0, 1, 0, 3]
}
