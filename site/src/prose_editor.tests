import test_tabs { BrowserTab, css, open_tab }
import ./steps { go_to, marked, open_at, open_finished_at, paste_readings, says_draft, start_blank }

with test_tabs

const field = "The quarter in brief"
const note = "Note on GP-1"
const quiet = "The gate probe stayed quiet, and never read more than [highest at GP-1]."
const gate = "It stands by the north gate."

// A blank report in which GP-1 was far from quiet.
fn open_third_quarter() -> BrowserTab {
  tab = open_tab("/")
  start_blank(tab, "Crow Hill", quarter: "Q3", year: "2026")
  paste_readings(tab, "GP-1 7/14 4.9")
  go_to(tab, "Probes")
  tab
}

test "a bracket offers figures with their values, and Enter cites one" {
  tab = open_at("Summary")
  tab.type(field, "Café: [gp3 nov")
  expect tab.texts(css(".offer"))
    == ["GP-3, Nov 12 6.8%", "GP-3, Nov 12, recheck 3.1%", "GP-3, Nov 12, recheck on Nov 19 3.1%"]
  tab.press("enter")
  tab.press(".")
  expect tab.value(field) == "Café: [GP-3, Nov 12]."
  expect tab.texts(css("#prose-summary p")) == ["Café: 6.8%."]
  expect tab.count(css(".offer")) == 0 and marked(tab).size == 1
}

test "the Cite button inserts at the caret, even if it's pressed twice" {
  tab = open_at("Summary")
  tab.type(field, "At 58° it averaged.")
  tab.press("left")
  tab.click("Cite in {field}")
  tab.click("Cite in {field}")
  tab.click(css(".offer", text: "average 1.5%"))
  expect tab.value(field) == "At 58° it averaged [average]."
  expect tab.is_focused(field)
}

test "Enter starts a paragraph once the list has been closed" {
  tab = open_at("Summary")
  tab.type(field, "One [")
  for key in ["escape", "backspace", "enter", "2"] { tab.press(key) }
  expect tab.texts(css("#prose-summary p")) == ["One", "2"]
}

test "a typed number and a misspelled citation are pointed out" {
  tab = open_at("Summary")
  expect tab.count(css(".untied")) == 0
  tab.type(field, "It was 4.2%, or [hihgest].")
  expect tab.texts(css(".untied"))
    == ["“4.2%” and “[hihgest]” will print as typed, and won’t follow the readings."]
}

test "a probe's note offers that probe's figures first" {
  tab = open_at("Probes")
  tab.type("Note on GP-2", "[high")
  expect tab.texts(css(".offer"))[0] == "highest at GP-2 4.6%"
}

test "a sentence that's pasted from another report is marked until it's reread" {
  tab = open_third_quarter()
  tab.paste(note, "{quiet} {gate}")
  expect marked(tab) == ["The gate probe stayed quiet, and never read more than 4.9%."]
  expect tab.texts(css(".reread li")) == ["Pasted in"] and says_draft(tab)

  for _ in ", and never read more than [highest at GP-1]. {gate}".chars { tab.press("left") }
  for _ in "quiet".chars { tab.press("backspace") }
  for letter in "calm".chars { tab.press("{letter}") }
  tab.reload()
  expect marked(tab) == ["The gate probe stayed calm, and never read more than 4.9%."]
  expect tab.texts(css(".reread li")) == ["Pasted in"] and says_draft(tab)
  tab.click("Still true")
  expect not says_draft(tab)
}

test "the same words aren't marked if they're typed, even around a pasted citation" {
  tab = open_third_quarter()
  if each(false, true) {
    tab.type(note, "{quiet} {gate}")
  } else {
    tab.type(note, "The gate probe stayed quiet, and never read more than ")
    tab.paste(note, "[highest at GP-1]")
    tab.paste(note, ". {gate}")
  }

  expect tab.value(note) == "{quiet} {gate}"
  expect marked(tab).is_empty() and not says_draft(tab)
}

test "a sentence that's moved within its report isn't marked" {
  tab = open_finished_at("Probes")
  tab.press_in(note, "ctrl+a")
  tab.press("ctrl+x")
  expect tab.value(note) == ""
  tab.click(css("#prose-summary p:last-child .sentence"))
  tab.press("space")
  tab.press("ctrl+v")
  expect tab.value(field).ends_with("in buildings. {quiet}")
  expect marked(tab).is_empty() and not says_draft(tab)
}

test "a paste marks just a sentence to which it brings both a citation and a word" {
  set_time_limit(2m)
  parts: List<Text> = ["Dry. ", "Zéro ", "[highest]", ", ", "ever", ". ", "Cold."]
  from = each(0..parts.size)
  to = each(from + 1..=parts.size)
  (before, pasted, after) = (parts[..from].join(""), parts[from..to], parts[to..].join(""))

  tab = open_third_quarter()
  tab.type(note, "It was 58° for [lowest].\n{before}{after}")
  for _ in after.chars { tab.press("left") }
  tab.paste(note, pasted.join(""))
  is_marked = pasted.has("[highest]") and (pasted.has("Zéro ") or pasted.has("ever"))
  expect marked(tab) == if is_marked { ["Zéro 4.9%, ever."] } else { [] }
}

test "so does one that replaces a sentence, however much of it they have in common" {
  tab = open_third_quarter()
  tab.type(note, each("Loud.", "[highest at GP-1]", quiet.replace("quiet", "loud")))
  tab.press("ctrl+a")
  tab.paste(note, quiet)
  expect marked(tab).size == 1
}
