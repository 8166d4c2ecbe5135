import test_tabs { BrowserTab, css, open_blank_tab, open_tab }
import ./case/exhibits { Exhibit }
import ./case/questions { Question }
import ./case/witnesses { Witness }
import ./court/scripts { letter_admitted, letter_challenged, letter_foundation, photo_foundation }
import ./driving {
  ask, heard, line_count, open_hearing, press, resume_hearing, saved_hearing, tells_of_change,
}

with test_tabs

test "two tabs share one hearing, and a move that both make is made once" {
  first = open_hearing()
  second = open_tab("/")
  first.click("Call Mr. Osei")
  second.click("Call Mr. Osei")
  second.click("Mark it")
  expect heard(first) == ["The letter is marked as Exhibit 1."]
  expect line_count(first) == 2 and line_count(second) == 2
}

test "no control changes a hearing that the lawyer hasn't seen" {
  set_time_limit(120s)
  (ending, steps) = each<(List<Move>, List<Text>)>(
    ([], ["Call Mr. Dudek"]),
    ([], ["Note", "Mark it"]),
    ([], ["Note", "Show Mr. Pruitt"]),
    ([], ["Note", "Show the witness"]),
    ([], ["Who", "wrote Exhibit 1?", "Ask"]),
    ([], ["Offer it"]),
    ([], ["Strike line 12", "Move to strike"]),
    ([], ["Rest your case"]),
    ([], ["Start over", "Erase the record"]),
    ([:rest], ["Reopen the hearing"]),
  )
  tab = resume_hearing(letter_foundation + ending)
  newer = saved_hearing(photo_foundation + ending)
  tab.store(:local, "hearing", newer, is_heard: false)
  press(tab, steps)
  expect tab.stored(:local, "hearing") == newer
  expect tells_of_change(tab)
  expect tab.count(css(`[data-tip*="with my own camera"]`)) == 1
    or tab.has_text(css(".lines"), "with my own camera")
}

test "a yes covers only the record that the lawyer was asked about" {
  (control, yes) = each(("Strike line 12", "Move to strike"), ("Start over", "Erase the record"))
  tab = resume_hearing(letter_foundation)
  tab.click(control)
  open_tab("/").click("Offer it")
  tab.click(yes)
  expect tab.stored(:local, "hearing") == saved_hearing(letter_admitted)
}

test "nothing is erased if another tab has changed the record meanwhile" {
  first = open_hearing()
  press(first, ["Call Mr. Osei", "Start over"])
  second = open_tab("/")
  second.click("Call Mr. Dudek")
  first.click("Erase the record")
  expect first.is_visible("The record changed in another tab, so nothing was erased.")
  expect line_count(first) == 2 and line_count(second) == 2
}

test "the subject in hand outlasts a reload" {
  tab = open_hearing()
  press(tab, ["Receipt", "Mark it"])
  tab.reload()
  expect tab.texts(css(`[aria-selected="true"]`)) == ["Receipt"]
  expect tab.texts(css(".sticker")) == ["Exhibit 1"]
}

test "once the hearing is replaced, nothing that was picked from the old one still shows" {
  set_time_limit(120s)
  (ending, pick) =
    each<(List<Move>, Text)>(([], "Go to line #"), ([:rest], "Suppose line # were struck"))
  tab = resume_hearing(letter_foundation + ending)
  tab.click(pick.replace("#", each("8", "16")))

  // This one is just as long, and has answers on the same lines.
  other = photo_foundation.map(it => if it == :ask(:photo_when) { Move.ask(:bed_what) } else { it })
  tab.store(:local, "hearing", saved_hearing(other + ending))
  picked = css(`.followed, .fallen, [aria-pressed="true"]`)
  shown = (tab.texts(picked), tab.texts(css("main")))
  tab.reload()
  expect shown == (tab.texts(picked), tab.texts(css("main")))
}

test "moves that couldn't be saved are kept, and are saved once there's room" {
  tab = open_hearing()
  tab.set_storage_full(true)
  press(tab, ["Call Mr. Osei", "Mark it", "Show Mr. Pruitt"])
  tab.set_storage_full(false)
  tab.click("Call Mr. Dudek")
  expect tab.stored(:local, "hearing")
    == saved_hearing([:call(:osei), :mark(:letter), :show_opponent(:letter), :call(:dudek)])
}

test "saved moves that couldn't have been made are passed over" {
  tab = resume_hearing([:ask(:letter_who), :strike(-3), :show_witness(:note), :call(:dudek)])
  expect tab.texts(css(".line p")) == ["You: The tenant calls Ray Dudek."]
}

// A saved strike names its answer by line. If a later version gave any move more or fewer lines,
// hearings that people have saved would quietly strike something else.
test "a hearing that was saved by an earlier version of this edition still strikes the same answer" {
  saved = [
    `{"show_opponent":"photograph"},{"call":"osei"},{"mark":"photograph"}`,
    `{"show_opponent":"photograph"},{"show_witness":"photograph"},{"ask":"room_how_known"}`,
    `{"ask":"photo_besides"},{"ask":"photo_fair"},{"ask":"sale_how_known"}`,
    `{"ask":"books_how_known"},{"ask":"photo_when"},{"offer":"photograph"},"rest","reopen"`,
    `{"ask":"photo_what"},{"ask":"photo_when"},{"ask":"photo_who"},{"offer":"photograph"}`,
    `{"ask":"bed_what"},{"strike":38}`,
  ]
  tab = open_tab("/")
  tab.store(:local, "hearing", `{"edition":1,"has_begun":true,"moves":[` + saved.join(",") + "]}")
  expect tab.texts(css("del")) == [
    "I didn’t go along, but Noemi told me all about it.",
    "One moment, I have it on a card. Here we are: ‘October 9.’",
    "The mattress and bedding were soaked through from the leak. I helped carry them to the curb.",
  ]
}

// Relabeling one answer would shift the lines too. Most questions take two, and these take more.
table long_exchanges(called: Witness) -> Str {
  :tavares  => "photo_who 4, photo_when 4, photo_recall_when 4, photo_fair 3, books_how_known 4, hand_how_known 4"
  :osei     => "letter_how_sent 4, letter_when 4, photo_fair 3, sale_how_known 4, note_when 4, hand_how_known 4"
  :halloran => "room_how_known 4, routine_regular 3"
  :dudek    => "photo_who 4, photo_when 4, photo_recall_when 4, photo_fair 3, repairs_what 4, bed_what 4"
}

test "each question, to each witness, takes as many lines as it does in saved hearings" {
  called = each(Witness.all)
  var hearing = replay([:call(called)]), long = List<Text>()
  for exhibit in Exhibit.all {
    hearing.play(:mark(exhibit))
    hearing.play(:show_witness(exhibit))
  }

  for question in Question.all {
    start = hearing.record.size
    hearing.play(:ask(question))
    if question.is_redirect() {
      expect hearing.record.size == start
      continue
    }

    count = hearing.record.size - start
    if count != 2 { long.push("{question.name} {count}") }
    hearing.play(:ask(question))
    expect hearing.record.size == start + 2 * count
  }

  expect long.join(", ") == long_exchanges(called)
}

const edition_notice = "Your saved hearing is from another edition of this exercise, and can't be reopened. Beginning will replace it."
const unreadable_notice = "Your saved hearing can't be read. Beginning will replace it."

// Each is paired with its notice.
const lost_saves: List<(Text, Text)> = [
  (`{"has_begun":true,"moves":[{"call":"osei"},{"mark":"letter"}]}`, edition_notice),
  (`{"edition":900,"has_begun":true,"moves":[{"call":"crane"}]}`, edition_notice),
  ("not a hearing", unreadable_notice),
]

fn open_with(save: Str?) -> BrowserTab {
  tab = open_blank_tab()
  tab.store(:local, "hearing", save)
  tab.visit("/")
  tab
}

fn notices(tab: BrowserTab) -> List<Text> { tab.texts(css(".notice")) }

test "a save that can't be reopened gets a notice, and is untouched until the lawyer begins" {
  set_time_limit(120s)
  (save, notice) = each(lost_saves)
  tab = open_with(save)
  for _ in 0..2 {
    expect notices(tab) == [notice] and tab.stored(:local, "hearing") == save
    tab.reload()
  }

  tab.click(each("Begin the hearing", "Go to the hearing room"))
  expect tab.is_visible("Call Ms. Tavares") and line_count(tab) == 0
  tab.click("Call Mr. Dudek")
  tab.reload()
  expect tab.texts(css(".line p")) == ["You: The tenant calls Ray Dudek."] and notices(tab) == []
  press(tab, ["Start over", "Erase the record"])
  expect tab.is_visible("Begin the hearing") and notices(tab) == []
}

test "a first visit gets no notice, and nor does a save with no moves" {
  save = each<Text?>(none, `{"has_begun":true,"moves":[]}`, `{"edition":900,"moves":[]}`)
  tab = open_with(save)
  expect notices(tab) == [] and tab.stored(:local, "hearing") == save
  tab.click("Begin the hearing")
  expect tab.stored(:local, "hearing") == saved_hearing([])
}

test "a save that can't be reopened isn't replaced by a tab that hasn't given notice of it" {
  set_time_limit(120s)
  (save, notice) = each(lost_saves)
  steps = each<List<Text>>(
    ["Begin the hearing"],
    ["Begin with cross-examination"],
    ["Call Mr. Osei"],
    ["Start over", "Erase the record"],
  )
  tab = if steps[0].starts_with("Begin") { open_tab("/") } else { open_hearing() }
  tab.store(:local, "hearing", save, is_heard: false)
  press(tab, steps)
  expect notices(tab) == [notice] and tab.stored(:local, "hearing") == save
  expect tells_of_change(tab)
}

test "beginning in a tab that was left on the first screen joins the hearing held in another" {
  set_time_limit(120s)
  first = open_with(each([none] + lost_saves.map(it => some(it.0))))
  held = saved_hearing(letter_foundation)
  first.store(:local, "hearing", held, is_heard: false)
  second = open_tab("/")
  first.click(each("Begin the hearing", "Go to the hearing room"))
  expect line_count(first) == 16 and line_count(second) == 16
  expect first.stored(:local, "hearing") == held
}

test "a tab left on the first screen joins a hearing as it was begun, with or without cross" {
  set_time_limit(120s)
  (held, control) = each<(List<Move>, Text)>(
    ([], "Begin with cross-examination"),
    ([:allow_cross], "Begin with cross-examination"),
    ([:allow_cross], "Begin the hearing"),
  )
  first = open_tab("/")
  first.store(:local, "hearing", saved_hearing(held), is_heard: false)
  second = open_tab("/")
  first.click(control)
  expect first.stored(:local, "hearing") == saved_hearing(held)
  expect line_count(first) == held.size
  expect first.texts(css(".line p")) == second.texts(css(".line p"))
  expect not first.is_visible("Pass the witness")
}

test "a hearing with cross-examination can replace a save that can't be reopened" {
  set_time_limit(120s)
  tab = open_with(each(lost_saves).0)
  tab.click("Begin with cross-examination")
  expect tab.stored(:local, "hearing") == saved_hearing([:allow_cross])
}

test "a choice made at one of his questions isn't applied to the next, which another tab has reached" {
  tab = resume_hearing(letter_challenged)
  newer = saved_hearing(letter_challenged + [:let_go])
  tab.store(:local, "hearing", newer, is_heard: false)
  tab.click(each("Let it go", "Leading"))
  expect tab.stored(:local, "hearing") == newer
  expect tells_of_change(tab)
}

test "a hearing can be begun over such a save, even when the browser can't save it" {
  tab = open_with(each(lost_saves).0)
  tab.set_storage_full(true)
  press(tab, ["Begin the hearing", "Call Mr. Osei", "Mark it"])
  expect line_count(tab) == 2
  tab.set_storage_full(false)
  tab.click("Call Mr. Dudek")
  expect tab.stored(:local, "hearing")
    == saved_hearing([:call(:osei), :mark(:letter), :call(:dudek)])
}

test "a very long hearing still answers" {
  set_time_limit(120s)
  round: List<Move> = [:ask(:letter_who), :ask(:letter_by_hand), :ask(:books_how_known)]
  var saved = copy letter_foundation
  for _ in 0..100 { saved += round }
  tab = resume_hearing(saved)
  ask(tab, "When", "was Exhibit 1 delivered?")
  expect heard(tab)[1] == "October 12, on my lunch break."
  expect line_count(tab) == 818
}

test "pressing things at random never breaks the page" {
  set_time_limit(120s)
  tab = resume_hearing(letter_foundation)
  expect tab.run_random_steps(120) succeeds
}
