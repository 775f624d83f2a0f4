// From Pose to Pose, an animator's pose browser.
import ./views/pose_browser { PoseBrowser }
import ./views/route_finder { RouteFinder }
import ./views/stage { Player }
import ./views/trail_strip { TrailStrip }

view Page() {
  <div class="app">
    <header class="masthead"><h1>"From Pose " <em>"to Pose"</em></h1></header>
    <main class="light-table">
      <PoseBrowser/>
      <div class="beside">
        <Player/>
        <RouteFinder/>
      </div>
      <TrailStrip/>
    </main>
  </div>
}
