import test_tabs { css, open_tab }
import ./helpers { choose, open_with, sentences }

with test_tabs

const draft = "When one with a horn meets anyone, the second grows a wing."
const blank = "When anyone meets anyone, nothing changes."

test "a limb's button goes round its three states" {
  tab = open_tab("/")
  tab.click("Rule 1, second: may have a tail")
  tab.click("Rule 1, first: no change to the wing")
  expect sentences(tab) == ["When one with a horn meets one with a tail, both grow a wing."]
  tab.click("Rule 1, second: has a tail")
  tab.click("Rule 1, first: grows a wing")
  expect sentences(tab) == [
    "When one with a horn meets one with no tail, the first sheds the wing, and the second grows a wing.",
  ]
  tab.click("Rule 1, second: has no tail")
  tab.click("Rule 1, first: sheds the wing")
  expect sentences(tab) == [draft]
}

test "the portraits show a role before and after" {
  tab = open_with(:odd, [Rule(Role(has: [:horn], grows: [:tail], sheds: [:horn]), Role())])
  expect tab.attribute(css(".role > svg:first-child [data-limb]"), "data-limb") == "horn"
  expect tab.attribute(css(".role > svg:last-child [data-limb]"), "data-limb") == "tail"
}

test "a rule that's moved below a broader one is marked as never applying" {
  tab = open_tab("/")
  tab.click("Add a rule")
  expect tab.count(css(".unreachable")) == 0
  tab.press_in(css(".editor li:first-child > button"), "space")
  tab.press("down")
  tab.press("space")
  expect sentences(tab) == [blank, draft]
  expect tab.count(css("li:last-child .unreachable")) == 1
}

test "a deleted rule comes back with Undo, but never into another motion" {
  tab = open_tab("/")
  tab.click("Add a rule")
  tab.click("Delete rule 1")
  expect sentences(tab) == [blank]
  tab.click("Undo")
  expect sentences(tab) == [draft, blank]
  tab.click("Redo")
  expect sentences(tab) == [blank]
  choose(tab, :veto)
  expect sentences(tab).is_empty() and tab.is_disabled("Undo")
}

test "each motion keeps its own rules after a reload" {
  tab = open_tab("/")
  tab.click("Delete rule 1")
  choose(tab, :veto)
  tab.click("Add a rule")
  tab.reload()
  expect sentences(tab) == [blank]
  choose(tab, :rumor)
  expect sentences(tab).is_empty()
}

test "Undo can't erase what another tab wrote" {
  (tab, other) = (open_tab("/"), open_tab("/"))
  tab.click("Add a rule")
  other.click("Add a rule")
  expect sentences(tab) == [draft, blank, blank] and tab.is_disabled("Undo")
}

test "rules can still be edited when nothing can be saved" {
  tab = open_tab("/")
  tab.set_storage_full(true)
  tab.click("Add a rule")
  tab.click("Add a rule")
  expect sentences(tab) == [draft, blank, blank]
}

test "damaged saved work is set aside, even if it only gives two rules the same id" {
  tab = open_with(:rumor, [Rule {}, Rule {}])
  saved = tab.stored(:unsent, "parliament-of-limbs") else panic("it was just saved")
  tab.store(:unsent, "parliament-of-limbs", saved.replace(`"id":1`, each(`"id":0`, "nonsense")))
  tab.reload()
  tab.click("Add a rule")
  expect sentences(tab) == [draft, blank]
}
