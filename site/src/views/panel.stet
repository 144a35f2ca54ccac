// The findings, beside the map.
import widgets/tabs
import ../state/document
import ./boards { SignList }
import ./gap_list { GapList }

table Topic | label: Str {
  gaps      | "Unsigned"
  signs     | "Signs"
}

fn count_of(topic: Topic) -> Int {
  match topic {
    :gaps => document.findings.gaps.size
    :signs => document.current.signs.size
  }
}

pub view Findings() {
  var topic = Topic.gaps

  <aside class="findings" aria-label="Findings">
    <Score/>
    <tabs.Tabs
      id="topics"
      aria-label="Topics"
      items={Topic.all}
      selected={@topic}
      on.select={@topic = value}
    >
      view label(each) { "{each.label} ({count_of(each)})" }
    </tabs.Tabs>
    <tabs.Panel id="topics" class="findings-body" key={@topic}>
      match @topic {
        :gaps => <GapList/>
        :signs => <SignList/>
      }
    </tabs.Panel>
  </aside>
}

view Score() {
  live total = document.findings.trips.size
  live signed = document.findings.trips.count(trip => trip.is_signed())

  <div class="score">
    if @total == 0 {
      <p><strong>"No trips yet"</strong></p>
    } else {
      <p role="status"><strong>"{@signed} of {@total}"</strong>" trips need no guessing"</p>
      <div class="score-bar"><div style.width="{@signed * 100 / @total}%"></div></div>
    }
  </div>
}
