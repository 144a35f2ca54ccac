// The findings, beside the map.
import ../state/document
import ./gap_list { GapList }

pub view Findings() {
  <aside class="findings" aria-label="Findings">
    <Score/>
    <div class="findings-body"><GapList/></div>
  </aside>
}

view Score() {
  live total = document.findings.trips.size
  live signed = document.findings.trips.count(trip => trip.is_signed())

  <div class="score">
    if @total == 0 {
      <p><strong>"No trips yet"</strong></p>
    } else {
      <p role="status"><strong>"{@signed} of {@total}"</strong>" trips need no guessing"</p>
      <div class="score-bar"><div style.width="{@signed * 100 / @total}%"></div></div>
    }
  </div>
}
