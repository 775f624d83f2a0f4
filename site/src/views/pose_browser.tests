import test_tabs { css, open_tab }

with test_tabs

test "the current pose sits among those that it can reach" {
  tab = open_tab("/")
  expect tab.is_visible("You're at Stand, facing right")
  expect tab.texts(css(".card-inner strong")) == ["Stand", "Stride", "Crouch", "Wave", "High kick"]
  expect tab.texts(css(".card-inner .cost")) == ["+3", "+4", "+3", "+5", "+4"]
  expect tab.texts(css(".card-outer strong"))
    == ["Run", "Jump", "Hero landing", "Handstand", "Sit", "Nap", "Faceplant"]
  expect tab.texts(css(".card-outer .cost")) == ["+7", "+6", "+15", "+11", "+8", "+18", "+13"]
  expect tab.texts(css(".beyond .clipped")) == ["Disco up", "Disco down"]
}

test "after a turn, only the clips that can be mirrored are offered" {
  tab = open_tab("/")
  tab.click("Go to Stand by Turn")
  expect tab.is_visible("You're at Stand, facing left")
  expect tab.texts(css(".beyond .clipped")) == ["Disco up", "Disco down"]
  expect tab.is_visible("Go to Crouch by Duck (mirrored)")
  expect tab.is_visible("Go to Wave by Turn (reversed) → Say hi")
}

test "pointing at a far pose tells the way, and picking it goes there" {
  tab = open_tab("/")
  tab.hover("Go to Nap by Duck → Sit down → Doze off")
  expect tab.texts(css(".caption")) == ["To Nap: Duck → Sit down → Doze off adds 18 frames."]
  tab.click("Go to Nap by Duck → Sit down → Doze off")
  expect tab.is_visible("You're at Nap, facing right") and tab.count(css(".card-inner")) == 0
}

test "on a phone, the far poses are on a shelf" {
  tab = open_tab("/")
  tab.resize(390, 800)
  expect tab.count(css(".card-outer")) == 0 and tab.count(css(".also button")) == 7
  expect tab.texts(css(".also small")) == ["+6", "+7", "+8", "+11", "+13", "+15", "+18"]
  tab.click("Go to Jump by Duck → Spring")
  expect tab.is_visible("You're at Jump, facing right")
  expect not tab.overflows_horizontally(css("html"))
}

test "a dead end offers ways out, and one that's added can be taken" {
  tab = open_tab("/")
  expect tab.count(css(".card-rescue")) == 0 and tab.texts(css("[role=tab] .badge")) == ["2"]
  tab.click("Go to Nap by Duck → Sit down → Doze off")
  expect tab.is_visible("Dead end!")
  expect tab.texts(css(".card-rescue strong")) == ["Disco down", "Disco up", "Sit"]
  expect tab.texts(css(".card-rescue small")) == ["opens 13", "opens 13", "opens 11"]
  tab.click("Add a way out to Sit")
  tab.click("Save clip")
  expect not tab.is_visible("Dead end!")
  expect tab.count(css(".card-inner")) + tab.count(css(".card-outer")) == 11
  tab.click("Go to Sit by Nap to Sit")
  expect tab.is_visible("You're at Sit, facing right")

  // Mirrored, the new clip leads to Sit facing left, from which she can't get up.
  tab.click("Draw next")
  expect tab.texts(css(".dead-ends figure:first-child strong")) == ["Sit", "Faceplant"]
  expect tab.texts(css(".dead-ends .worth small")) == ["Stuck facing left", "Stuck either way"]
}

test "a double click on a pose adds its clip once" {
  tab = open_tab("/")
  tab.double_click("Go to Crouch by Duck")
  expect tab.texts(css(".total")) == ["40 frames · 3.3 s"]
}

test "a card shows the drawing that picking it leads to" {
  tab = open_tab("/")
  for way in ["Go to Stand by Turn", "Go to Run by Step off (mirrored) → Speed up (mirrored)"] {
    before = tab.attribute(css(".card-center .near"), "d")
    promised = tab.attribute(css("[aria-label='{way}'] .near"), "d")
    tab.click(way)
    expect promised != before and tab.attribute(css(".card-center .near"), "d") == promised
  }
}
