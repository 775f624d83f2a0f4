import test_tabs { css, open_tab, wait }
import ../rules/clips { Clip }
import ../rules/fixtures { clip, example_id, larger_sketchbook, left, right, suggested }
import ../rules/samples
import ../rules/sketchbook { Pose, Sketchbook }
import ./steps { open_with }

with test_tabs

fn open_advice() -> test_tabs.BrowserTab {
  tab = open_tab("/")
  tab.click("Draw next")
  tab
}

const stand = example_id("Stand")
const run = example_id("Run")
const wave = example_id("Wave")
const sit = example_id("Sit")

const fork: List<Clip> = [clip(1, right(stand), right(run), 4), clip(2, left(stand), left(sit), 4)]

fn open_advice_on(poses: [Int], drawn: [Clip]) -> test_tabs.BrowserTab {
  examples = samples.example().poses
  copies = poses.map(id => Pose { ..examples[id.floor_mod(examples.size)], id })
  var book = Sketchbook(copies[0])
  for pose in copies { book.put_pose(pose) }
  for one in drawn { book.put_clip(one) }
  tab = open_with(book)
  tab.click("Draw next")
  tab
}

fn dots(tab: test_tabs.BrowserTab, kind: Str) -> List<Text> {
  path = tab.attribute(css(".overview .{kind}"), "d") else ""
  path.split_text("h0").list().filter(dot => not dot.is_empty()).map(dot => "{dot}")
}

// Ten drawings lead to each other and to the two dead ends, which is 10 × 11 pairs. The two disco
// poses lead to everything, which is 2 × 13 more.
test "the example's connections are counted and drawn" {
  tab = open_advice()
  expect tab.texts(css(".score")) == ["136 of 182 pairs are connected."]
  expect dots(tab, "connected").size == 136 and dots(tab, "apart").size == 46

  // Disco down is the last row and leads to Stand, which is the first, but not the other way.
  expect dots(tab, "connected").has("M10 270") and dots(tab, "apart").has("M270 10")
}

// From a dead end to the disco, the dead end gains 13 drawings and the ten gain 2 each.
test "the best idea is shown on the map, and adding it connects what it promised" {
  tab = open_advice()
  expect tab.texts(css(".ideas b")) == ["+33 pairs", "+33 pairs", "+20 pairs"]
  expect tab.texts(css(".ideas figure:first-child strong"))[..2].sorted() == ["Faceplant", "Nap"]
  expect tab.texts(css(".ideas figure:last-child strong")).count(name => name.starts_with("Disco"))
    == 3
  expect tab.count(css(".ideas .badge")) == 2 and dots(tab, "promised").size == 33
  tab.click(css(".ideas li:first-child button"))
  tab.click("Save clip")
  expect tab.texts(css(".score")) == ["169 of 182 pairs are connected."]
}

test "rescuing both dead ends leaves nothing to suggest" {
  tab = open_advice()
  expect tab.texts(css(".dead-ends figure:first-child strong")) == ["Nap", "Faceplant"]
  expect tab.texts(css(".dead-ends b")) == ["Opens 13 drawings", "Opens 13 drawings"]
  for _ in 0..2 {
    tab.click(css(".dead-ends li:first-child button"))
    tab.click("Save clip")
  }

  expect tab.is_visible("There are no dead ends.")
  expect tab.is_visible("Every drawing already leads to every other. Time for a new pose!")
  expect tab.texts(css(".score")) == ["182 of 182 pairs are connected."]
}

test "the map follows the suggestion that's pointed at" {
  tab = open_advice()
  for (place, row) in [(1, "210"), (2, "230")] {
    tab.hover(css(".dead-ends li:nth-child({place})"))
    expect dots(tab, "promised").count(dot => dot.ends_with(" {row}")) == 13
  }
}

test "a rescue that can't be mirrored leaves the pose stuck facing the other way" {
  tab = open_advice()
  tab.click(css(".dead-ends li:last-child button"))
  tab.click("Can be mirrored")
  tab.click("Save clip")
  expect tab.texts(css(".dead-ends .worth small")) == ["Stuck either way", "Stuck facing left"]
}

test "every dead end gets a rescue, however many there are" {
  tab = open_tab("/")
  tab.click("Poses")
  for name in ["Bow", "Shrug", "Point"] {
    tab.click("New pose")
    tab.type("Name", name)
    tab.click("Save pose")
  }

  tab.click("Draw next")
  expect tab.texts(css(".dead-ends figure:first-child strong"))
    == ["Nap", "Faceplant", "Bow", "Shrug", "Point"]
  expect tab.texts(css(".dead-ends b")).map(text => text.replace("Opens ", ""))
    == ["13 drawings", "13 drawings", "14 drawings", "14 drawings", "14 drawings"]
  expect tab.texts(css("[role=tab] .badge")) == ["5"]
  expect tab.texts(css(".score")) == ["136 of 272 pairs are connected."]
}

test "the best idea is the one that's best with mirroring, as it will be saved" {
  tab = open_advice_on([stand, run, sit, wave], fork)
  expect tab.is_visible(
    "The numbers here include mirroring the new clip. Reversing it may add more."
  )
  expect tab.texts(css(".score")) == ["2 of 12 pairs are connected."]
  expect tab.texts(css(".ideas b, .ideas .badge")) == ["+3 pairs", "Best", "+2 pairs", "+2 pairs"]
  expect tab.texts(css(".ideas li:first-child strong")) == ["Wave", "Stand"]
  expect dots(tab, "promised") == ["M10 70", "M30 70", "M50 70"]
  tab.click(css(".ideas li:first-child button"))
  expect tab.is_checked("Can be mirrored") and not tab.is_checked("Can be reversed")
  tab.click("Save clip")
  expect tab.texts(css(".score")) == ["5 of 12 pairs are connected."]
}

test "one missing pair gets one card, which doesn't turn round" {
  tab = open_advice_on([stand, run], [clip(1, right(stand), right(run), 4)])
  expect tab.texts(css(".ideas strong, .ideas small, .ideas b"))
    == ["Run", "facing right", "Stand", "facing right", "+1 pair"]
  expect tab.texts(css(".dead-ends figure:first-child strong")) == ["Run"]
}

test "an idea that's saved as it opens turns just its red dots blue" {
  set_time_limit(2m)
  (poses, drawn) = larger_sketchbook(u64(each(1..5)))
  card = ".ideas li:nth-child({each(1..4)})"
  tab = open_advice_on(poses, drawn)
  tab.focus(css("{card} button"))
  (before, promised) = (dots(tab, "connected"), dots(tab, "promised"))
  expect tab.texts(css("{card} b")) == ["+{promised.size.with_noun("pair", "pairs")}"]
  tab.click(css("{card} button"))
  tab.click("Save clip")
  expect dots(tab, "connected").sorted() == (before + promised).sorted()
}

// Any clip from one ring to the other connects 50 × 50 pairs, unless it turns round. Then it takes
// one ring to one pose, and mirrored, one pose to the other ring.
test "with 100 poses and 300 clips, thousands of clips with one effect take one card" {
  set_time_limit(2m)
  rings = List.filled_by(300, id => {
    from = id / 3
    clip(id, right(from), right(from / 50 * 50 + (from + [1, 7, 16][id % 3]) % 50), 4)
  })

  tab = open_advice_on(List.filled_by(100, id => Int(id)), rings)
  expect tab.texts(css(".ideas b")) == ["+2,500 pairs", "+2,500 pairs", "+99 pairs"]
}

test "a dead end that she can only turn into is listed and counted" {
  drawn = [clip(1, right(stand), right(run), 4), clip(2, right(stand), left(stand), 4)]
  tab = open_advice_on([stand, run], drawn)
  expect tab.texts(css(".dead-ends figure:first-child strong")) == ["Stand", "Run"]
  expect tab.texts(css(".dead-ends .worth small")) == ["Stuck facing left", "Stuck either way"]
  expect tab.texts(css(".dead-ends b")) == ["Opens 1 drawing", "Opens 1 drawing"]
  expect tab.texts(css("[role=tab] .badge")) == ["2"]
  tab.click("Animate")
  tab.click("Go to Stand by Clip 2")
  expect tab.is_visible("Dead end!")
}

test "a rescue counts what she reaches by coming back and playing it mirrored" {
  tab = open_advice_on([stand, run, sit, wave], fork + [suggested(right(stand), right(wave))])
  card = ".dead-ends li:last-child"
  expect tab.texts(css("{card} strong, {card} small, {card} b"))
    == ["Wave", "facing right", "Stand", "facing left", "Opens 3 drawings", "Stuck either way"]

  tab.click("Animate")
  tab.click("Go to Wave by Clip 99")
  expect tab.texts(css(".card-rescue strong"))[0] == "Stand"
  expect tab.texts(css(".card-rescue small")) == ["opens 3", "opens 1", "opens 1"]
  tab.click("Add a way out to Stand")
  expect tab.value("To, facing") == "left"
  tab.click("Save clip")
  expect Set.of(tab.texts(css(".wheel strong"))).size == 4 and tab.count(css(".beyond")) == 0
}

test "after Undo, the map shows the suggestion that has the focus" {
  tab = open_advice()
  tab.press_in(css(".ideas li:first-child button"), "enter")
  tab.press_in("Save clip", "enter")
  tab.press("ctrl+z")
  expect tab.is_focused(css(".ideas li:first-child button"))
  expect tab.has_text(css(".legend.red"), "Nap → Disco down would add 33.")
}

test "whatever changes, the map shows the card that she's on, or the best if that has gone" {
  set_time_limit(2m)
  card = each(".ideas li:nth-child(1)", ".ideas li:nth-child(3)", ".dead-ends li:nth-child(1)")
  deleted = each("Nap", "Disco down", "Crouch")
  tab = open_advice()
  tab.focus(css("{card} button"))
  other = open_tab("/")
  other.click("Poses")
  other.click("Delete {deleted}")
  wait(100ms)

  is_still_there = tab.count(css("li:focus-within")) == 1
  expected = if is_still_there { "li:focus-within" } else { ".ideas li:first-child" }
  ends = tab.texts(css("{expected} figcaption strong"))
  expect tab.has_text(css(".legend.red"), "{ends[0]} → {ends[1]} would add")
  expect tab.count(css("{expected}.shown")) == 1
}

test "the map shortens a name only if it has more than 13 letters" {
  tab = open_tab("/")
  tab.click("Poses")
  for (name, renamed) in [("Wave", "A very big wave"), ("Sit", "Sit and think")] {
    tab.click("Edit {name}")
    tab.type("Name", renamed)
    tab.click("Save pose")
  }

  tab.click("Draw next")
  names = tab.texts(css(".overview text"))
  expect names.has("A very big w…") and names.has("Sit and think")
}
