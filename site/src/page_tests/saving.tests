// What one tab saves and reopens, and what it does when it can't.
import test_tabs { css }
import ./driving {
  heard, line_count, lost_saves, notices, open_hearing, open_with_save, press, resume_hearing,
  saved_hearing,
}

with test_tabs

test "a witness who is called takes the stand, and is still there after a reload" {
  tab = open_hearing()
  expect tab.count(css(".scene .witness")) == 0
  press(tab, ["Call Ms. Tavares", "Call Mr. Osei"])
  tab.reload()
  expect heard(tab) == ["The tenant calls Walter Osei."]
  expect tab.attribute(css(".scene .witness"), "href") == "/people/osei.svg"
}

test "the subject in hand outlasts a reload" {
  tab = open_hearing()
  press(tab, ["Receipt", "Mark it"])
  tab.reload()
  expect tab.texts(css(`[aria-selected="true"]`)) == ["Receipt"]
  expect tab.texts(css(".sticker")) == ["Exhibit 1"]
}

test "saved moves that couldn't have been made are passed over" {
  tab = resume_hearing([:ask(:letter_who), :strike(-3), :show_witness(:note), :call(:dudek)])
  expect tab.texts(css(".line p")) == ["You: The tenant calls Ray Dudek."]
}

// Saves that fail.

test "the hearing goes on when the browser can't save it" {
  tab = open_hearing()
  tab.set_storage_full(true)
  tab.click("Call Mr. Osei")
  expect heard(tab) == ["The tenant calls Walter Osei."]
}

test "moves that couldn't be saved are kept, and are saved once there's room" {
  tab = open_hearing()
  tab.set_storage_full(true)
  press(tab, ["Call Mr. Osei", "Mark it", "Show Mr. Pruitt"])
  tab.set_storage_full(false)
  tab.click("Call Mr. Dudek")
  expect tab.stored(:local, "hearing")
    == saved_hearing([:call(:osei), :mark(:letter), :show_opponent(:letter), :call(:dudek)])
}

// Saves that can't be reopened.

test "a save that can't be reopened gets a notice, and is untouched until the lawyer begins" {
  set_time_limit(120s)
  (save, notice) = each(lost_saves)
  tab = open_with_save(save)
  for _ in 0..2 {
    expect notices(tab) == [notice] and tab.stored(:local, "hearing") == save
    tab.reload()
  }

  tab.click(each("Begin the hearing", "Go to the hearing room"))
  expect tab.is_visible("Call Ms. Tavares") and line_count(tab) == 0
  tab.click("Call Mr. Dudek")
  tab.reload()
  expect tab.texts(css(".line p")) == ["You: The tenant calls Ray Dudek."] and notices(tab) == []
  press(tab, ["Start over", "Erase the record"])
  expect tab.is_visible("Begin the hearing") and notices(tab) == []
}

test "a first visit gets no notice, and nor does a save with no moves" {
  save = each<Text?>(none, `{"has_begun":true,"moves":[]}`, `{"edition":900,"moves":[]}`)
  tab = open_with_save(save)
  expect notices(tab) == [] and tab.stored(:local, "hearing") == save
  tab.click("Begin the hearing")
  expect tab.stored(:local, "hearing") == saved_hearing([])
}

test "a hearing with cross-examination can replace a save that can't be reopened" {
  set_time_limit(120s)
  tab = open_with_save(each(lost_saves).0)
  tab.click("Begin with cross-examination")
  expect tab.stored(:local, "hearing") == saved_hearing([:allow_cross])
}

test "a hearing can be begun over such a save, even when the browser can't save it" {
  tab = open_with_save(each(lost_saves).0)
  tab.set_storage_full(true)
  press(tab, ["Begin the hearing", "Call Mr. Osei", "Mark it"])
  expect line_count(tab) == 2
  tab.set_storage_full(false)
  tab.click("Call Mr. Dudek")
  expect tab.stored(:local, "hearing")
    == saved_hearing([:call(:osei), :mark(:letter), :call(:dudek)])
}
