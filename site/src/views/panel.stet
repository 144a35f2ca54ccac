// The findings, beside the map.
import widgets/tabs
import ../state/document
import ../state/editor
import ../state/tour
import ./boards { SignList }
import ./gap_list { GapList }
import ./inspector { Inspector }
import ./trips { TripTable }
import ./walk { WalkStory }

table Topic | label: Str {
  gaps      | "Unsigned"
  signs     | "Signs"
  trips     | "Trips"
}

fn count_of(topic: Topic) -> Int {
  match topic {
    :gaps => document.findings.gaps.size
    :signs => document.current.signs.size
    :trips => document.findings.trips.size
  }
}

var topic = Topic.gaps

pub view Findings() {
  <aside class="findings" aria-label="Findings" tabindex="-1">
    <Score/>
    if editor.selected is some(item) {
      <Inspector item={item} key={item}/>
    } else if tour.trip is some(trip) {
      <div class="findings-body"><WalkStory trip={trip}/></div>
    } else {
      <Topics/>
    }
  </aside>
}

view Topics() {
  <tabs.Tabs
    id="topics"
    aria-label="Topics"
    items={Topic.all}
    selected={@topic}
    on.select={@topic = value}
  >
    view label(each) { "{each.label} ({count_of(each)})" }
  </tabs.Tabs>
  <tabs.Panel id="topics" class="findings-body" key={@topic}>
    match @topic {
      :gaps => <GapList/>
      :signs => <SignList/>
      :trips => <TripTable/>
    }
  </tabs.Panel>
}

view Score() {
  live total = document.findings.trips.size
  live signed = document.findings.trips.count(trip => trip.is_signed())
  live near_the_end = document.findings.trips.count(trip => trip.is_signed_only_near_the_end())

  <div class="score">
    if document.is_unreadable {
      <p class="alert warning">"The saved plan couldn't be read, so this is the example."</p>
    }
    if @total == 0 {
      <p><strong>"No trips yet"</strong></p>
    } else {
      <p role="status"><strong>"{@signed} of {@total}"</strong>" trips need no guessing"</p>
      <div class="score-bar"><div style.width="{@signed * 100 / @total}%"></div></div>
      if @near_the_end > 0 {
        <p class="muted near-the-end">
          "{@near_the_end.with_noun("of them is", "of them are")} signed only near the end."
        </p>
      }
    }
  </div>
}
