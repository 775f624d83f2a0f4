// From Pose to Pose, an animator's pose browser.
import icons
import site
import widgets/dialog
import widgets/tabs
import widgets/toasts
import widgets/tooltips
import ./state/history
import ./state/saving
import ./state/studio
import ./views/beat_sheet { BeatSheet }
import ./views/book_menu { BookMenu, UnreadableButton }
import ./views/clip_editor { ClipEditor }
import ./views/clip_table { ClipTable }
import ./views/draw_next { DrawNext }
import ./views/help { HelpDialog }
import ./views/pose_browser { PoseBrowser }
import ./views/pose_editor { PoseEditor }
import ./views/pose_gallery { PoseGallery }
import ./views/route_finder { RouteFinder }
import ./views/stage { Player }
import ./views/tool { Tool }
import ./views/trail_strip { TrailStrip }

// The built page works from any folder.
const config = site.Config { base: "./" }

table Screen | title: Str {
  animate    | "Animate"
  draw_next  | "Draw next"
  poses      | "Poses"
  clips      | "Clips"
}

// The beats take the wheel's place, so that the player and the trail stay in sight.
table Planner | title: Str {
  wheel       | "Wheel"
  beats       | "Beats"
}

var screen = Screen.animate
var planner = Planner.wheel

view Page() {
  <div class="app" on.keydown={help.press(event, @screen == :animate)}>
    <Masthead/>
    if saving.is_unreadable {
      <div class="alert warning unreadable" role="alert">
        <p>
          "The sketchbook that's saved in this browser couldn't be read, so this isn't your latest work."
        </p>
        <UnreadableButton class="small"/>
      </div>
    }
    <main>
      <tabs.Panel id="screens">
        match @screen {
          :animate => <LightTable/>
          :draw_next => <DrawNext/>
          :poses => <PoseGallery on.start_trail={@screen = :animate}/>
          :clips => <ClipTable/>
        }
      </tabs.Panel>
    </main>
    <PoseEditor/>
    <ClipEditor/>
    <HelpDialog/>
    <dialog.ConfirmDialog/>
    <toasts.ToastList/>
    <tooltips.Tooltips/>
  </div>
}

view Masthead() {
  <header class="masthead">
    <h1>"From Pose " <em>"to Pose"</em></h1>
    <tabs.Tabs
      id="screens"
      aria-label="Screens"
      items={Screen.all}
      selected={@screen}
      on.select={@screen = value}
    >
      view label(item) {
        {item.title}
        if item == :draw_next and not studio.dead_ends.is_empty() {
          <span class="badge primary" data-tip="Dead ends" aria-hidden="true">
            "{studio.dead_ends.size}"
          </span>
        }
      }
    </tabs.Tabs>
    <div class="row end">
      <Tool
        icon={icons.undo_2}
        label="Undo"
        disabled={not history.can_undo}
        on.click={studio.undo_change()}
      />
      <Tool
        icon={icons.redo_2}
        label="Redo"
        disabled={not history.can_redo}
        on.click={studio.redo_change()}
      />
      <Tool icon={icons.circle_question_mark} label="Help" on.click={help.open()}/>
      <BookMenu/>
    </div>
  </header>
}

view LightTable() {
  <div class="light-table">
    <Planners/>
    <div class="beside">
      <Player/>
      <RouteFinder/>
    </div>
    <TrailStrip/>
  </div>
}

view Planners() {
  <div class="planners">
    <tabs.Tabs
      id="planners"
      aria-label="Ways to plan"
      items={Planner.all}
      selected={@planner}
      on.select={@planner = value}
    >
      view label(item) {
        {item.title}
        if item == :beats and not studio.beats_in_order.is_empty() {
          <span class="badge" aria-hidden="true">"{studio.beats_in_order.size}"</span>
        }
      }
    </tabs.Tabs>
    <tabs.Panel id="planners">
      match @planner {
        :wheel => <PoseBrowser/>
        :beats => <BeatSheet/>
      }
    </tabs.Panel>
  </div>
}
