import site
import ./scene { Scene }

const config = site.Config { base: "./" }

view Page() {
  <main class="dark">
    <Scene/>
  </main>
}
