import site
import widgets/tooltips
import ./output { BrowserOutput, Output }
import ./panel { Panel }
import ./scene { Scene }
import ./wall_clock { DeviceClock, WallClock }

with Output = BrowserOutput {}, WallClock = DeviceClock {}

const config = site.Config { base: "./" }

view Page() {
  <main class="dark">
    <Scene/>
    <Panel/>
    <tooltips.Tooltips delay={800ms}/>
  </main>
}
