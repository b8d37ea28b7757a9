import test_tabs { becomes_true, css, open_tab, role }
import ../observing { add_picture, one_pixel, text_of }
import ../sampling { close_sample, open_sample }

with test_tabs

test "a size that isn't 4 to 96 in multiples of 4 is refused beside its field" {
  tab = open_tab("/?view=study")
  for size in ["0", "6", "100", "", "few", "8.5"] {
    tab.type("Babies", size)
    expect tab.count(css("[role=alert]")) == 0
    tab.click("Open a sample")
    expect text_of(tab, ".size [role=alert]") == "Enter 4 to 96 babies, in multiples of 4."
    expect tab.is_enabled("Target")
  }

  open_sample(tab, each(4, 96))
}

test "a study that can't be run gets no sample" {
  tab = open_tab("/?view=study")
  tab.click("New: Bullseye")
  expect tab.is_disabled("Open a sample") and tab.has_text(css(".sample-form"), "can't be run")
}

test "an open sample fixes the study, even in a tab that was in the middle of an entry" {
  set_time_limit(120s)
  (tab, other) = (open_tab("/?view=study"), open_tab("/?view=study"))
  other.type("Target", "65")
  open_sample(tab, 8)
  expect becomes_true(2s, () => other.is_disabled("Target"))
  for _ in 0..2 {
    expect other.value("Target") == "50" and not other.is_visible("Open a sample")
    expect other.count(css("main :is(input, select, button):enabled:not([type=file], .add)")) == 0
    other.reload()
  }

  // A tab that hasn't heard of the sample yet could still save a study.
  other.store(:unsent, "study", `{"criteria": {"percent": 65}}`)
  other.click(role(:link, "Run"))
  expect other.has_text(css(".criteria"), "falls to 50%")
}

test "Run and Study only speak of changing the study while no sample is open" {
  set_time_limit(120s)
  saved_as_made = "Changes are saved as you make them, and apply from the next session."
  tab = open_tab("/")
  open_sample(tab, 4)
  tab.click(role(:link, "Run"))
  expect text_of(tab, ".criteria a") == "See the criteria"
  tab.click("See the criteria")
  expect not tab.is_visible(saved_as_made)

  tab.click(role(:link, "Sample 1"))
  _ = close_sample(tab)
  tab.click(role(:link, "Run"))
  tab.click("Change the criteria")
  expect tab.is_visible(saved_as_made)
}

test "while a sample is open, a lost picture can be added again, and no other can be added" {
  set_time_limit(120s)
  tab = open_tab("/?view=study")
  add_picture(tab, "duck.gif", one_pixel)
  expect becomes_true(5s, () => tab.has_text(css(".chosen"), "duck.gif"))
  open_sample(tab, 4)
  tab.store_file("picture/duck.gif", each<List<u8>?>(none, [71, 73, 70]))

  add_picture(tab, "goose.gif", one_pixel, used_as: :novel)
  refusal = "While a sample is open, only a lost picture can be added, under its old name."
  expect becomes_true(5s, () => tab.is_visible(refusal))
  add_picture(tab, "duck.gif", one_pixel, used_as: :novel)
  expect becomes_true(5s, () => not tab.is_visible(refusal))
  expect tab.stored_file("picture/duck.gif")?.body.size == 42
  expect text_of(tab, ".chosen") == "duck.gif | Checkers" and not tab.is_visible("New: goose.gif")
}

test "a damaged sample doesn't go missing in silence, and isn't saved over" {
  tab = open_tab("/?view=study")
  tab.store_file("samples/1", "[1, 2".bytes)
  tab.reload()
  expect tab.is_visible("1 saved sample couldn't be read, and stays sealed.")
  open_sample(tab, 4)
  expect tab.has_text(css(".fixed"), "Sample 2 is open")
}
