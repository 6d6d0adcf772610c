import random { Rng }
import system { FakeLog, FakeStdout }

fn offers(source: Str) -> Text {
  var stdout = FakeStdout.new()
  with Console = edit stdout { print_offers(source) }
  stdout.out.utf8_lossy().trim()
}

const kettle_offer = "Kettle: was $30, now $24"

fn kettle(
  name: Str = "Kettle",
  after_name: Str = "",
  was: Str = "<s>$30</s>",
  now: Str = "<b>$24</b>",
) -> Text {
  "<section><h2>{name}</h2>{after_name}{was}{now}</section>"
}

fn pick(edit rng: Rng, choices: [Str]) -> Text { choices[rng.below(choices.size)] }

// Returns tags that pair up, and scraps of text. Scraps that are neighbors make one run of text.
fn random_markup(edit rng: Rng, depth: Size) -> List<Text> {
  var pieces = List<Text>()
  for _ in 0..rng.below(6) {
    if depth == 0 or rng.chance(0.5) {
      pieces.push(pick(edit rng, ["$", "$5", "$30", "24", ".99", ",", "Mug", " ", " ", "<br>"]))
    } else if rng.chance(0.2) {
      pieces.append(random_section(edit rng, depth - 1))
    } else {
      name = pick(edit rng, ["b", "div", "sup"])
      pieces.append(["<{name}>"] + random_markup(edit rng, depth - 1) + ["</{name}>"])
    }
  }

  pieces
}

fn random_section(edit rng: Rng, depth: Size = 2) -> List<Text> {
  var pieces: List<Text> = ["<section>", "<h2>"]
  pieces.append(random_markup(edit rng, min(depth, 1)) + ["</h2>"])
  pieces + random_markup(edit rng, depth) + ["</section>"]
}

// Which sections are offers.

test "one pattern finds the offers on both pages" {
  var stdout = FakeStdout.new()
  code = with Console = edit stdout, Log = FakeLog.new() { main() }
  expect code == 0
  expect stdout.out.utf8_lossy().lines() == [
    "The plain page",
    "  Kettle: was $30, now $24",
    "  Toaster: was $45, now $39",
    "The redesigned page",
    "  Kettle: was $30, now $22",
    "  Toaster: was $45, now $35",
  ]
}

test "an icon doesn't hide an offer" {
  icon = `<svg><path d="M0 0h8v8z"/></svg>`
  expect offers(kettle(after_name: icon)) == kettle_offer
}

test "capitals and entities are read, and a third price is left out" {
  prices = "<s>&#36;30</s><b>$24 &nbsp; each</b><b>$5</b>"
  expect offers("<SECTION><H1>Salt &amp; pepper</H1>{prices}</SECTION>")
    == "Salt & pepper: was $30, now $24 each"
}

test "an h4 isn't an offer's heading" { expect offers(kettle().replace("h2", "h4")) == "" }

test "if no offer matches, the sale around them does, as README.md warns" {
  page = redesigned_page.replace("$30", "").replace("$45", "")
  expect offers(page) == "Winter sale: was $5, now $50"
}

// Tags that don't pair up.

// The tags pair up if nothing is left once empty elements have been removed, again and again.
fn pairs_up(source: Str) -> Bool {
  var rest = source.replace("<br>", "").replace("<svg/>", "")
  for _ in 0..source.count("<") { rest = rest.replace("<b></b>", "").replace("<i></i>", "") }
  rest.is_empty()
}

fn markup_inside(page: Tree<Node>, parent: Size) -> Text {
  var markup = ""
  for child in page.children(parent) {
    :element(name) = page.value(child) else panic("these pages have no text")
    inside = markup_inside(page, child)
    markup.add(match name {
      "br" if inside.is_empty() => "<br>"
      "svg" if inside.is_empty() => "<svg/>"
      else => "<{name}>{inside}</{name}>"
    })
  }

  markup
}

test "a page is nested as it was written, or refused if its tags don't pair up" {
  var source = ""
  for _ in 0..each(0..=4) {
    source.add(each("<b>", "</b>", "<i>", "</i>", "<br>", "<svg/>"))
  }

  if pairs_up(source) {
    expect markup_inside(read_page(source), 0) == source
  } else {
    expect read_page(source) fails _
  }
}

test "a section isn't given the prices that come after it" {
  mixer = "<section><h2>Mixer</h2><p>Sold out</section>"
  delivery = "Delivery is <b>$5</b>, or free over <b>$50</b></div>"
  expect offers(mixer + delivery) fails UnexpectedEndTag { name: "section" }
}

test "the tags have to pair up in what isn't shown too" {
  expect offers(kettle(after_name: "<div hidden><p>$1</div>")) fails UnexpectedEndTag {
    name: "div",
  }

  expect offers("<div hidden>{kettle()}") fails :left_open(_)
}

test "a page that's cut off prints no offer, and names the innermost node that's open" {
  (rest, node) = each(
    ("<section><h2>Mug</h2><s>$9</s><b>$6</b>", 8),
    ("<div hidden>", 8),
    ("Sale<div hidden>$1<b>$2</b><br><p>$3", 10),
  )

  var stdout = FakeStdout.new(), message = ""
  with Console = edit stdout {
    print_offers(kettle() + rest) catch e { message = "{e}" }
  }

  expect message == "node {node} was opened, but never closed" and stdout.out.is_empty()
}

// What a page doesn't show.

test "a price that isn't shown isn't read" {
  after_name = each(
    `<script>$(".buy").show()</script>`,
    "<div hidden><div>$0</div>$1</div>",
    "<template><section><h2>Name</h2><s>$0</s><b>$0</b></section></template>",
    "<img hidden>",
  )
  expect offers(kettle(after_name: after_name)) == kettle_offer
}

test "words that aren't shown aren't in a name" {
  unshown = each(`<style>h2{color:red}</style>`, `<svg><title>Star</title><path d="M0 0"/></svg>`)
  expect offers(kettle(name: "{unshown}Kettle")) == kettle_offer
}

test "adding what isn't shown, anywhere in a page, changes no offer" {
  var rng = random.new(1), with_offers = 0
  for _ in 0..500 {
    var page = random_section(edit rng)
    before = offers(page.join(""))
    if not before.is_empty() { with_offers += 1 }

    tag = pick(edit rng, [
      "script",
      "STYLE",
      "template",
      "title",
      "div hidden",
      "section HIDDEN",
      `h2 hidden="false"`,
    ])
    element = "<{tag}>{random_markup(edit rng, 2).join("")}</{tag.cut(' ').0}>"
    unshown = pick(edit rng, [
      element,
      element,
      "<b hidden>{element}$1</b>",
      "<br hidden>",
      "<svg hidden/>",
    ])
    page.insert(rng.between(0, page.size), unshown)
    expect offers(page.join("")) == before
  }

  expect with_offers >= 100
}

test "text that's only hidden by styling is still read" {
  attribute = each(`style="display: none"`, `class="hidden"`, `aria-hidden="true"`)
  expect offers(kettle(now: "<b {attribute}>$24</b>")) == kettle_offer
}

test "text in a noscript or a closed details is still read" {
  expect offers(kettle(now: each("<noscript>$24</noscript>", "<details>$24</details>")))
    == kettle_offer
}

// White space.

// All of Unicode's white space, and some other ways that a page can write it.
const spaces: List<Text> = (
  " \t\n\u{b}\u{c}\r\u{85}\u{a0}\u{1680}\u{2028}\u{2029}\u{202f}\u{205f}\u{3000}"
    + "\u{2000}\u{2001}\u{2002}\u{2003}\u{2004}\u{2005}\u{2006}\u{2007}\u{2008}\u{2009}\u{200a}"
).char_list().map(space => "{space}") + ["\r\n", "&nbsp;", "&thinsp;", "&#x3000;"]

test "changing one kind of white space for another changes no offer" {
  space = spaces[each(0..spaces.size)]
  var rng = random.new(2), with_offers = 0
  for _ in 0..100 {
    page = random_section(edit rng).join("")
    before = offers(page)
    if not before.is_empty() { with_offers += 1 }
    expect offers(page.replace(" ", space)) == before
  }

  expect with_offers >= 20
}

// Names.

test "a name isn't cut short" {
  expect offers(kettle(name: "Kettle < 2 l")) == "Kettle < 2 l: was $30, now $24"
  expect offers(kettle(name: "<em>Red</em> kettle")) == "Red kettle: was $30, now $24"
}

test "a name is read whole, whichever part of it is wrapped" {
  name = "A < B & C"
  from = each(0..=name.size)
  to = each(from..=name.size)
  wrapped = " {name[..from]}<em>{name[from..to]}</em>{name[to..]} "
  expect offers(kettle(name: wrapped)) == "{name}: was $30, now $24"
}

test "a name has one plain space between its words, and none around them" {
  expect offers(kettle(name: "Kettle 1<br>2 litres")) == "Kettle 1 2 litres: was $30, now $24"
  expect offers(kettle(name: "Kettle <br> 2 litres")) == "Kettle 2 litres: was $30, now $24"
  expect offers(kettle(name: each("&nbsp;Kettle&nbsp;", "<em>K</em>ettle"))) == kettle_offer
}

test "any run of spaces and line breaks in a name is one space, and is no name by itself" {
  space = spaces[each(0..spaces.size)]
  var gap = ""
  for _ in 0..each(1, 2) {
    gap.add(each("_", "<i>_</i>", "<br>", "<i><BR/></i>").replace("_", space))
  }

  expect offers(kettle(name: "{gap}Red{gap}kettle{gap}")) == "Red kettle: was $30, now $24"
  expect offers(kettle(name: gap)) == ""
}

test "an amount in a name keeps its spaces" {
  expect offers(kettle(name: "<b>$</b> 5 voucher")) == "$ 5 voucher: was $30, now $24"
}

// Prices.

test "a price can follow any kind of space" {
  expect offers(kettle(now: each("&nbsp;$24<p>Delivery <b>$5</b></p>", "&thinsp;$24")))
    == kettle_offer
}

test "a price is read whole, wherever a comment splits it" {
  expect offers(kettle(was: "<s>$<!-- -->30</s>", now: "<b>$<!-- -->24</b>")) == kettle_offer

  price = " $1,024.50 "
  at = each(0..=price.size)
  expect offers(kettle(was: "<s>$2,000</s>", now: "{price[..at]}<!-- -->{price[at..]}"))
    == "Kettle: was $2,000, now $1,024.50"
}

test "a price in pieces is read whole" {
  expect offers(kettle(now: "<b>$24<sup>.99</sup></b>")) == "Kettle: was $30, now $24.99"
  expect offers(kettle(now: "<b><span>$</span>24</b>")) == kettle_offer
  pieces = "<span>$</span> <span>1</span><span>,024</span> <sup>.50</sup>"
  expect offers(kettle(now: "<b>{pieces}</b>")) == "Kettle: was $30, now $1,024.50"
}

test "a price doesn't take in a footnote, a count, a full stop or what follows its section" {
  now = each("<b>$24<sup>99</sup></b>", "<b>$24</b><span>2 left</span>", "<b>$24</b>.")
  expect offers(kettle(now: now)) == kettle_offer
  expect offers(kettle() + ".99") == kettle_offer
}

test "only 0 to 9 continue a price" {
  expect offers(kettle(now: "<b>$24</b><sup>.\u{665}</sup>")) == kettle_offer
}

// Ways to end one text and start the next.
const cuts: List<Text> = ["</b><b>", " </b>&nbsp;<img> <b>\n", "</b></p><p><b>", "<br>"]

test "both prices are read whole, however markup parts their sign, thousands and cents" {
  var price = "$"
  for piece in ["1", ",024", ",000", ".50"] {
    if each(false, true) { price.add(cuts[each(0..cuts.size)]) }
    price.add(piece)
  }

  markup = "<p><b>{price}</b></p>"
  expect offers(kettle(was: markup, now: markup)) == "Kettle: was $1,024,000.50, now $1,024,000.50"
}

test "a price takes in just the texts that the rule allows, and stops at the first that it doesn't" {
  price = each("$", "$24")
  next = each(".5", ",5", ".5 each", "5", "5.5", ".", ",", ". 5", "..5", ".x", "x.5", "é5", "$5")
  is_taken = next is ".5" | ",5" | ".5 each" or (price == "$" and next is "5" | "5.5")
  expected = if is_taken { "{price}{next}.0" } else { price }

  cut = cuts[each(0..cuts.size)]
  expect offers(kettle(now: "<p><b>{price}{cut}{next}{cut}.0</b></p>"))
    == "Kettle: was $30, now {expected}"
}

test "a price's section is the innermost one around it, with all that's inside that" {
  expect offers("<section>{kettle()}.99</section>") == kettle_offer
  expect offers(kettle(now: "<section>$24</section>.99")) == kettle_offer
  expect offers(kettle(now: "$24<section>.99</section>")) == "Kettle: was $30, now $24.99"
}

test "the rule for pieces can be wrong either way, as README.md says" {
  expect offers(kettle(now: "$24<span>.</span>99")) == kettle_offer
  expect offers(kettle(now: "<b>$24</b><p>.5 kg</p>")) == "Kettle: was $30, now $24.5 kg"
}
