// A program that uses the package. It reads a shop's offers from two versions of its page, which
// wrap them in quite different markup, with one pattern.
import html
import treesketch { Builder, Tree, Unbalanced, find }
import unicode

type Node = element(Text) | text(Text)

// Returns the node's own text, without any kind of white space at its ends. An element has none.
fn Node.trimmed(self) -> Str {
  if self is :text(text) { unicode.trim(text) } else { "" }
}

// What each part of the pattern stands for.
type Part = section | heading | words | price

const plain_page = """
  <section><h2>Kettle</h2><s>$30</s> <b>$24</b></section>
  <section><h2>Toaster</h2><s>$45</s> <b>$39</b></section>
  """

const redesigned_page = """
  <section class="sale">
    <h1>Winter sale</h1>
    <p>Delivery is <em>$5</em>, or free over <em>$50</em>.</p>
    <section>
      <header><img src="kettle.png"><h3><a href="/kettle">Kettle</a></h3></header>
      <div><div>Was <span>$30</span></div><div>Now <strong><span>$22</span></strong></div></div>
    </section>
    <section><h3>Mixer</h3><p>Sold out</p></section>
    <section>
      <h3>Toaster</h3>
      <ul><li><del>$45</del></li><li>New!</li><li><ins>$35</ins></li></ul>
    </section>
  </section>
  """

// A price is found by its first piece of text, and `price_at` reads the rest.
fn is_a(part: Part, node: Node) -> Bool {
  match part {
    :section => node is :element(name) and name == "section"
    :heading => node is :element(name) and name is "h1" | "h2" | "h3"
    :words => not node.trimmed().is_empty()
    :price => node.trimmed().starts_with("$")
  }
}

// A page is read in four steps, and each hands its events to the next as they come. Every `close`
// ends the innermost element that's open.
type Event = open(html.Tag) | close | text(Text)

data UnexpectedEndTag { name: Text }

// Step 1 pairs the tags. It fails if an end tag doesn't name the innermost open element, since a
// guess could put a price in the wrong section. HTML lets some end tags be left out, so a page in
// the wild may need a real parser.
fn paired_events<E>(source: Str, emit: fn(take Event) fails E) {
  var open_names = List<Text>()
  for token in html.tokenizer(source) {
    match take token {
      :start(tag) => {
        is_leaf = tag.is_self_closing or html.is_void(tag.name)
        if not is_leaf { open_names.push(tag.name) }
        emit(:open(tag))
        if is_leaf { emit(:close) }
      }
      :end(name) => {
        if open_names.pop() != name { fail UnexpectedEndTag { name } }
        emit(:close)
      }
      :text(text) => emit(:text(text))
      :comment(_) => {}
    }
  }
}

// Step 2 skips what isn't shown. It returns how many of the skipped elements were never closed.
fn shown_events<E>(source: Str, emit: fn(take Event) fails E) -> Size {
  var unshown: Size = 0
  paired_events(source, event => match event {
    :open(tag) if unshown > 0 or is_unshown(tag) => unshown += 1
    :close if unshown > 0 => unshown -= 1
    else => if unshown == 0 { emit(event) }
  })

  unshown
}

// Whether the page never shows this element or anything in it. Styling isn't looked at.
fn is_unshown(tag: html.Tag) -> Bool {
  tag.name is "script" | "style" | "template" | "title" or tag.get("hidden") is not none
}

// Step 3 joins the text between two shown tags, which can come in several pieces. It passes on step
// 2's count.
fn joined_events<E>(source: Str, emit: fn(take Event) fails E) -> Size {
  var run = ""
  unclosed = shown_events(source, event => {
    if event is :text(text) {
      run.add(text)
    } else {
      if not run.is_empty() { emit(:text(replace(edit run, ""))) }
      emit(event)
    }
  })

  if not run.is_empty() { emit(:text(run)) }
  unclosed
}

// Step 4 builds a tree of what the page shows, as if the rest had never been written. It fails if
// the page is cut off inside an element.
fn read_page(source: Str) -> Tree<Node> {
  var page = Builder(Node.element("page")), newest: Size = 0
  unclosed = joined_events(source, event => match take event {
    :open(tag) => newest = page.open(:element(tag.name))
    :close => page.close()
    :text(text) => newest = page.leaf(:text(text))
  })

  // An unshown element that's never closed could hide every offer after it. The failure names the
  // innermost one, by the number that it would have had.
  if unclosed > 0 { fail Unbalanced.left_open(newest + unclosed) }
  page.finish()
}

// Returns all of the text in a branch, whatever is wrapped around parts of it. Each run of white
// space and line breaks becomes one plain space, or is dropped if it's at either end.
fn text_of(page: Tree<Node>, branch: Size) -> Text {
  var all = ""
  for node in branch..page.end(branch) {
    match page.value(node) {
      :text(text) => all.add(text)
      :element(name) => if name == "br" { all.add(" ") }
    }
  }

  unicode.words(all).join(" ")
}

// Whether the text is a further piece of the price. Digits alone only continue a bare sign, since
// after an amount they could be a footnote or a count.
fn continues(price: Str, text: Str) -> Bool {
  text.bytes is ['.' | ',', '0'..='9', ..] or (price == "$" and text.bytes is ['0'..='9', ..])
}

// Returns the whole of the price that begins at this node, which has to be in a section.
fn price_at(page: Tree<Node>, start: Size) -> Text {
  var section = start
  while not is_a(:section, page.value(section)) {
    section = page.parent(section) else panic("an offer's prices are in its section")
  }

  var price = text_of(page, start)
  for node in start + 1..page.end(section) {
    if not is_a(:words, page.value(node)) { continue }
    text = text_of(page, node)
    if not continues(price, text) { break }
    price.add(text)
  }

  price
}

fn print_offers(source: Str) {
  heading = Tree(Part.heading, [Tree(Part.words)])
  offer = Tree(Part.section, [heading, Tree(Part.price), Tree(Part.price)])

  page = read_page(source)
  for found in find(offer, page, is_a) {
    [_, name, _, was, now] = found.nodes else panic("a match has a node for each part")
    Console.print("  {text_of(page, name)}: was {price_at(page, was)}, now {price_at(page, now)}")
  }
}

fn main() {
  Console.print("The plain page")
  print_offers(plain_page)

  // The whole sale also has a heading and two prices, but only the smallest sections are returned.
  Console.print("The redesigned page")
  print_offers(redesigned_page)
}
