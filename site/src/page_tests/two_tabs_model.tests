// Generated mixes of failed saves and another tab's saves, compared with a plain model.
import test_tabs { BrowserTab, css }
import ../case/witnesses { Witness }
import ../court/hearing { Move }
import ../saves { current_edition }
import ./driving { open_hearing, press, saved_hearing, tells_of_change }

with test_tabs

// What can be in storage. A hearing here has nothing in it but calls.
type Save = not_begun | hearing(List<Witness>) | other_edition(Int)

fn Save.text(self) -> Text {
  match self {
    :not_begun => "\{\"edition\":{current_edition}," + `"has_begun":false,"moves":[]}`
    :hearing(called) => saved_hearing(called.map(it => Move.call(it)))
    :other_edition(line) => `{"edition":900,"moves":[{"strike":` + "{line}" + "}]}"
  }
}

fn Save.is_shown_in(self, tab: BrowserTab) -> Bool {
  :hearing(called) = self else {
    return tab.is_visible("Begin the hearing")
      and tab.count(css(".notice")) == if self == :not_begun { 0 } else { 1 }
  }

  tab.is_visible("Start over")
    and tab.texts(css(".line p")) == called.map(it => "You: The tenant calls {it.full_name}.")
}

// Calls a witness or starts over, or on the first screen begins. Returns what that should lead to.
fn choose(tab: BrowserTab, shown: Save, starts_over: Bool) -> Save {
  :hearing(called) = shown else {
    tab.click("Begin the hearing")
    return :hearing([])
  }

  if starts_over {
    press(tab, ["Start over", "Erase the record"])
    return :not_begun
  }

  witness = if called.last() == Witness.osei { Witness.tavares } else { :osei }
  tab.click("Call {witness.title}")
  :hearing(called + [witness])
}

type OtherTab = idle | calls | starts_over | runs_another_edition

// In each round the other tab may save, and then the lawyer makes a choice in this one.
data Round { other: OtherTab, is_heard: Bool, has_room: Bool, starts_over: Bool }
type Rounds = List<Round> where it.size <= 6

test "a tab saves only over the hearing that it last saw, whichever saves fail" (rounds: Rounds) {
  set_time_limit(120s)
  compare_with_model(rounds)
}

test "a hearing whose beginning wasn't saved gives way to another edition's save" {
  set_time_limit(120s)
  compare_with_model([
    Round { other: :starts_over, is_heard: true, has_room: false, starts_over: false },
    Round { other: :runs_another_edition, is_heard: false, has_room: false, starts_over: false },
  ])
}

fn compare_with_model(rounds: [Round]) {
  tab = open_hearing()
  var saved = Save.hearing([]), last_seen = Save.hearing([]), shown = Save.hearing([])
  for at, round in rounds {
    saved = match round.other {
      :idle => saved
      :calls => :hearing(List.filled_by(at + 1, i => [Witness.dudek, :halloran][i % 2]))
      :starts_over => :not_begun
      :runs_another_edition => :other_edition(at)
    }

    tab.set_storage_full(false)
    if round.other != :idle {
      tab.store(:local, "hearing", saved.text(), is_heard: round.is_heard)
    }

    if round.other != :idle and round.is_heard and saved != last_seen {
      if shown != last_seen { expect tells_of_change(tab) }
      (shown, last_seen) = (saved, saved)
    }

    expect shown.is_shown_in(tab)
    tab.set_storage_full(not round.has_room)
    var chosen = choose(tab, shown, round.starts_over)

    // Beginning joins a hearing that's under way, and any other choice is called off.
    is_behind = saved != last_seen
    is_beginning = shown is not :hearing(_)
    if is_behind and not (is_beginning and saved == :not_begun) {
      is_plain_joining = is_beginning and saved is :hearing(_) and shown == last_seen
      if not is_plain_joining { expect tells_of_change(tab) }
      chosen = saved
    }

    if round.has_room { saved = chosen }
    (shown, last_seen) = (chosen, saved)
    expect tab.stored(:local, "hearing") == saved.text() and shown.is_shown_in(tab)
    for _ in 0..tab.count(css(".toast button")) { tab.click(css(".toast:first-child button")) }
  }
}
