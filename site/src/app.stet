import site
import widgets/tooltips
import ./output { BrowserOutput, Output }
import ./panel { Panel }
import ./scene { Scene }

with Output = BrowserOutput {}

const config = site.Config { base: "./" }

view Page() {
  <main class="dark">
    <Scene/>
    <Panel/>
    <tooltips.Tooltips delay={800ms}/>
  </main>
}
