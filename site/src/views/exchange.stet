// What was said in response to the latest move.
import ../session
import ../words/transcript { Speech, speeches }
import ./reference { LinkedWords }

const greeting = Speech {
  speaker: :judge,
  words: "We are on the record in Tavares against Crane. Counsel, call your first witness.",
}

pub view Exchange() {
  <div id="exchange" class="exchange" aria-live="polite">
    <div key={session.entries.size}>
      if session.entries.is_empty() { <Spoken speech={greeting}/> }
      for line in session.latest_start..session.entries.size {
        for i, speech in speeches(session.entries, line) key i { <Spoken speech={speech}/> }
      }
    </div>
  </div>
}

view Spoken(speech: Speech) {
  <p
    class.opponent={speech.speaker == :opponent}
    class.aside={speech.speaker == :reporter}
    class.testimony={speech.speaker is :witness(_)}
  >
    <span class="eyebrow">"{speech.speaker.title()} "</span>
    <span class="words"><LinkedWords speech={speech}/></span>
  </p>
}
