// From Pose to Pose, an animator's pose browser.
import icons { Icon }
import ./studio
import ./views/pose_browser { PoseBrowser }
import ./views/route_finder { RouteFinder }
import ./views/stage { Player }
import ./views/trail_strip { TrailStrip }

view Page() {
  <div class="app">
    <header class="masthead">
      <h1>"From Pose " <em>"to Pose"</em></h1>
      <div class="row end"><UndoButtons/></div>
    </header>
    if studio.is_unreadable {
      <p class="alert warning" role="alert">
        "The sketchbook that's saved in this browser couldn't be read, so this is the example."
      </p>
    }
    <main class="light-table">
      <PoseBrowser/>
      <div class="beside">
        <Player/>
        <RouteFinder/>
      </div>
      <TrailStrip/>
    </main>
  </div>
}

view UndoButtons() {
  <button
    class="ghost icon"
    aria-label="Undo"
    title="Undo"
    disabled={not studio.can_undo}
    on.click={studio.undo_change()}
  >
    <Icon name={icons.undo_2}/>
  </button>
  <button
    class="ghost icon"
    aria-label="Redo"
    title="Redo"
    disabled={not studio.can_redo}
    on.click={studio.redo_change()}
  >
    <Icon name={icons.redo_2}/>
  </button>
}
