import test_tabs { css }
import ./steps { marked, open_at }

with test_tabs

const field = "The quarter in brief"

test "a bracket offers figures with their values, and Enter cites one" {
  tab = open_at("Summary")
  tab.type(field, "Café: [gp3 nov")
  expect tab.texts(css(".offer")) == ["GP-3, Nov 12 6.8%", "GP-3, Nov 12, recheck 3.1%"]
  tab.press("enter")
  tab.press(".")
  expect tab.value(field) == "Café: [GP-3, Nov 12]."
  expect tab.texts(css("#prose-summary p")) == ["Café: 6.8%."]
  expect tab.count(css(".offer")) == 0 and marked(tab).size == 1
}

test "the Cite button inserts at the caret, even if it's pressed twice" {
  tab = open_at("Summary")
  tab.type(field, "At 58° it averaged.")
  tab.press("left")
  tab.click("Cite in {field}")
  tab.click("Cite in {field}")
  tab.click(css(".offer", text: "average 1.5%"))
  expect tab.value(field) == "At 58° it averaged [average]."
  expect tab.is_focused(field)
}

test "Enter starts a paragraph once the list has been closed" {
  tab = open_at("Summary")
  tab.type(field, "One [")
  for key in ["escape", "backspace", "enter", "2"] { tab.press(key) }
  expect tab.texts(css("#prose-summary p")) == ["One", "2"]
}

test "a typed number and a misspelled citation are pointed out" {
  tab = open_at("Summary")
  expect tab.count(css(".untied")) == 0
  tab.type(field, "It was 4.2%, or [hihgest].")
  expect tab.texts(css(".untied"))
    == ["“4.2%” and “[hihgest]” will print as typed, and won’t follow the readings."]
}

test "a probe's note offers that probe's figures first" {
  tab = open_at("Probes")
  tab.type("Note on GP-2", "[high")
  expect tab.texts(css(".offer"))[0] == "highest at GP-2 4.6%"
}
