// A picture of the room, which acts out the latest exchange. The words beneath it say the same, so
// screen readers skip it.
import ../court/record { Entry }
import ../session
import ../words/transcript { outcome, verdict }

pub view Scene() {
  live latest = session.entries[session.latest_start..].list()
  live shout = @latest.filter_map(outcry).last()
  live ruling = @latest.filter_map(sign_for).last()

  <svg class="scene" viewBox="0 0 1200 218" preserveAspectRatio="xMidYMax slice" aria-hidden="true">
    <image href="/room/wall.svg" width="1200" height="220"/>
    <image href="/people/judge.svg" x="549" y="14" width="102" height="161"/>
    if session.witness is some(witness) {
      <image
        key={witness}
        class="witness"
        href="/people/{witness.name}.svg"
        x="326"
        y="38"
        width="120"
        height="190"
      />
    }
    <image
      class="opponent"
      class.risen={@shout is not none or session.challenge is not none}
      href="/people/opponent.svg"
      x="766"
      y="72"
      width="120"
      height="190"
    />
    <image href="/room/furniture.svg" width="1200" height="220"/>
    <text class="nameplate" x="386" y="208">{session.witness?.title else "Witness"}</text>
    <text class="nameplate" x="826" y="212">"Mr. Pruitt"</text>
    // The key replays the animations when two exchanges in a row end alike.
    <g key={session.entries.size}>
      <g class="gavel" class.falling={@ruling is not none}>
        <rect x="680" y="112" width="42" height="4" rx="2"/>
        <rect x="671" y="103" width="14" height="21" rx="3"/>
      </g>
      if @shout is some(shout) { <Placard x={826} y={150} words={shout} tone="outcry"/> }
      if @ruling is some(ruling) {
        <Placard
          x={600}
          y={176}
          words={ruling.words}
          tone={if ruling.is_won { "won" } else { "lost" }}
        />
      }
    </g>
  </svg>
}

view Placard(x: Int, y: Int, words: Str, tone: Literal) {
  <g transform="translate({x} {y})">
    <g class="placard {tone}">
      <rect x="-92" y="-23" width="184" height="46" rx="5"/><text y="8">{words}</text>
    </g>
  </g>
}

data Sign { words: Text, is_won: Bool }

fn sign_for(entry: Entry) -> Sign? {
  match entry {
    :ruled(ruling) => Sign {
      words: verdict(ruling),
      is_won: ruling is :admitted(_) | :reinstated(_) | :restored(_, _) | :overruled,
    }
    :objected(_, _, is_sustained) => Sign { words: outcome(is_sustained), is_won: is_sustained }
    else => none
  }
}

fn outcry(entry: Entry) -> Text? {
  match entry {
    :ruled(:sustained(_) | :overruled) => "Objection!"
    :requested(:strike(_, :landlord)) => "Move to strike!"
    else => none
  }
}
