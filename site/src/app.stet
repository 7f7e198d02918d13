import icons { Icon }
import ./views/balance { Balance }
import ./views/gauge { Gauge }

view Page() {
  <div class="page">
    <header class="masthead">
      <h1><Icon name={icons.git_fork}/>"Why the App Grew"</h1>
    </header>
    <div class="pinned"><Gauge/></div>
    <main><Balance/></main>
  </div>
}
