import test_tabs { BrowserTab, css }
import ../views/helpers {
  corrections, expected_trees, open_page, pick_tree, put_cursors, readout, saved_corrections,
  set_dial, starts, table_column,
}

with test_tabs

const merge = "Merge with 25.9 m? top, 2.5 m away"

// Puts the cursors around two trees of 25.9 m, and picks the first, which has a peak of 23.9 m.
fn open_pair() -> BrowserTab {
  tab = open_page()
  put_cursors(tab, 1389, 1395)
  tab.click("Visit a tree")
  expect tab.has_text(css("#tree hgroup"), "At 1,391.2 m") and counts(tab) == ("2", 2075)
  tab
}

fn choose(tab: BrowserTab, label: Str) { tab.click(css(".choices button", showing: label)) }

// The trees between the cursors, and those in the whole parcel.
fn counts(tab: BrowserTab) -> (Text, Int) { (readout(tab)[1], table_column(tab, 5).sum()) }

test "two merged crowns are one tree at any crown width, and after a reload" {
  set_time_limit(120s)
  tab = open_pair()
  choose(tab, merge)
  for (width, total) in [(100, 2074), (70, 2328), (200, 1038), (60, 2400)] {
    set_dial(tab, "Crown width", width)
    expect counts(tab) == ("1", total) and readout(tab)[4] == "25.9 m?"
  }

  tab.reload()
  put_cursors(tab, 1389, 1395)
  expect counts(tab) == ("1", 2400)
}

test "other crowns still follow the settings after a merge" {
  set_time_limit(120s)
  tab = open_pair()
  choose(tab, merge)
  put_cursors(tab, 1355, 1365)
  expect readout(tab)[1] == "5"
  set_dial(tab, "Crown width", 60)
  expect readout(tab)[1] == "7"
}

test "undoing a merge or taking it back frees its lesser peaks too" {
  set_time_limit(120s)
  tab = open_pair()
  choose(tab, merge)
  set_dial(tab, "Crown width", 60)
  tab.click("Undo")
  expect counts(tab) == ("3", 2402)
  tab.click("Redo")
  expect counts(tab) == ("1", 2400)
  expect corrections(tab) == ["Merged crowns at 1,391.2 m"]
  tab.click("Take back: Merged crowns at 1,391.2 m")
  expect counts(tab) == ("3", 2402)
}

test "a peak that was split off before a merge stays a tree" {
  set_time_limit(120s)
  tab = open_pair()
  choose(tab, "Split off 23.9 m?")
  expect readout(tab)[1] == "3"
  choose(tab, merge)
  for width in [100, 60, 200] {
    set_dial(tab, "Crown width", width)
    expect readout(tab)[1] == "2"
  }
}

test "a split after a merge frees just the top that it names" {
  set_time_limit(120s)
  tab = open_pair()
  choose(tab, merge)
  choose(tab, "Split off 25.9 m? top, 2.5 m away")
  for width in [100, 60, 200] {
    set_dial(tab, "Crown width", width)
    expect readout(tab)[1] == "2"
  }
}

test "a tree that's merged again keeps all that it had, even if the first merge is taken back" {
  set_time_limit(120s)
  tab = open_pair()
  choose(tab, merge)
  choose(tab, "Merge with 25.6 m? top, 3.2 m away")
  set_dial(tab, "Crown width", 60)
  expect counts(tab) == ("1", 2399)
  expect corrections(tab) == ["Merged crowns at 1,391.2 m", "Merged crowns at 1,396.3 m"]
  tab.click("Take back: Merged crowns at 1,391.2 m")
  expect counts(tab) == ("1", 2399)
  tab.click("Take back: Merged crowns at 1,396.3 m")
  expect counts(tab) == ("3", 2402)
}

test "a merge that was saved as two bare tops still opens and holds" {
  set_time_limit(120s)
  kept = `{"distance":139372,"offset":-148,"elevation":13849}`
  absorbed = `{"distance":139125,"offset":-92,"elevation":13842}`
  crowns = `"crowns":[{"merge":[` + "{kept},{absorbed}" + `]}]`
  tab = open_page()
  tab.store(:local, "corrections", `{"parcels":[[1,{"stands":[{"split":1250}],` + crowns + `}]]}`)
  tab.reload()
  put_cursors(tab, 1389, 1395)
  expect corrections(tab) == ["Split at 1,250 m", "Merged crowns at 1,391.2 m"]
  expect counts(tab) == ("1", 2074) and starts(tab).size == 15
  for (width, total) in [(200, 1038), (60, 2401)] {
    set_dial(tab, "Crown width", width)
    expect counts(tab).1 == total
  }
}

// Picks the tree whose panel gives this place, such as "1,400.1 m".
fn pick(tab: BrowserTab, spot: Str) {
  decimeters = spot.replace(",", "").replace(".", "").replace(" m", "").to_int()
  tree =
    expected_trees().first_where(it => it.top.distance / 10 == decimeters) else panic("there's one")
  pick_tree(tab, tree)
  expect tab.has_text(css("#tree hgroup"), "At {spot}")
}

// What's on offer for the picked tree, such as "25.9 m? top, 2.5 m away".
fn offers(tab: BrowserTab, verb: Str) -> List<Text> {
  tab.texts(css(".choices button")).filter_map(text => text.cut_text("{verb} ").1?.text())
}

fn take_back(tab: BrowserTab, label: Str) {
  expect corrections(tab).any(line => line.starts_with(label))
  tab.click("Take back: {label}")
}

fn total(tab: BrowserTab) -> Int { counts(tab).1 }

// Cursor B would be in the way of a click at 1,400 m.
fn open_without_cursors() -> BrowserTab {
  tab = open_page()
  put_cursors(tab, 0, 10)
  tab
}

fn merge_with(tab: BrowserTab, spot: Str, other: Str) {
  pick(tab, spot)
  choose(tab, "Merge with {other}")
}

test "taking back a merge gives its tree back, though a neighbor has merged since" {
  set_time_limit(120s)
  tab = open_without_cursors()
  merge_with(tab, "1,401.5 m", "26.2 m top, 4.4 m away")
  expect total(tab) == 2074
  merge_with(tab, "1,402.1 m", "24.3 m? top, 3.7 m away")
  expect total(tab) == 2073
  take_back(tab, "Merged crowns at 1,400.1 m")
  expect total(tab) == 2074
  pick(tab, "1,400.1 m")
  expect tab.texts(css("#tree h2")) == ["A tree of 26.2 m"]
  take_back(tab, corrections(tab)[0])
  expect total(tab) == 2075
}

test "a merged tree offers to split off what it absorbed, and its neighbors don't" {
  set_time_limit(120s)
  tab = open_without_cursors()
  merge_with(tab, "1,401.5 m", "26.2 m top, 4.4 m away")
  for neighbor in ["1,402.1 m", "1,396.8 m"] {
    pick(tab, neighbor)
    expect offers(tab, "Split off").is_empty()
  }

  pick(tab, "1,401.5 m")
  expect offers(tab, "Split off") == ["26.2 m top, 4.4 m away", "23.5 m top, 5.4 m away"]
  choose(tab, "Split off 26.2 m")
  expect total(tab) == 2075 and offers(tab, "Split off").is_empty()
  pick(tab, "1,400.1 m")
  expect offers(tab, "Split off") == ["23.5 m top, 1.7 m away"]
}

test "taking back Not a tree gives the tree back, though a neighbor has merged since" {
  set_time_limit(120s)
  tab = open_without_cursors()
  pick(tab, "1,400.1 m")
  tab.click("Not a tree")
  pick(tab, "1,402.1 m")
  expect offers(tab, "Split off").is_empty()
  choose(tab, "Merge with 24.3 m? top, 3.7 m away")
  expect total(tab) == 2073
  take_back(tab, "Not a tree at 1,400.1 m")
  expect total(tab) == 2074
}

test "no merge is offered across a top that a third tree absorbed" {
  set_time_limit(120s)
  tab = open_without_cursors()
  merge_with(tab, "1,449.8 m", "4.0 m top, 1.0 m away")
  expect tab.has_text(css("#tree hgroup"), "At 1,450.5 m")
  pick(tab, "1,447.7 m")
  expect offers(tab, "Merge with") == ["4.7 m top, 2.0 m away", "4.1 m top, 2.9 m away"]
}

test "a merged tree offers the absorbed top first, and then its lesser peak, however far" {
  set_time_limit(120s)
  tab = open_pair()
  choose(tab, merge)
  expect tab.has_text(css("#tree hgroup"), "At 1,393.7 m")
  expect offers(tab, "Split off") == ["25.9 m? top, 2.5 m away", "23.9 m? top, 4.7 m away"]
}

test "the tops that a tree absorbed still come first after a reload, with the first merge gone" {
  set_time_limit(120s)
  tab = open_pair()
  choose(tab, merge)
  choose(tab, "Merge with 25.6 m? top, 3.2 m away")
  take_back(tab, "Merged crowns at 1,391.2 m")
  expect saved_corrections(tab)?.contains(`"former_tops":[{"distance":139125,`) == true
  tab.reload()
  pick(tab, "1,393.7 m")
  expect offers(tab, "Split off")[..2].sorted()
    == ["25.6 m? top, 3.2 m away", "25.9 m? top, 2.5 m away"]
}
