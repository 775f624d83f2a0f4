// The dialog in which a pose is drawn.
import unicode
import ../art/figure { Figure }
import ../rules/sketchbook { Pose }
import ../state/studio
import ./editor_dialog { EditorDialog }
import ./figure_editor { FigureEditor }

// There's no `pose` yet if it's a new one.
data Opened { pose: Pose?, name: Text, figure: Figure, can_hold: Bool }

var opened: Opened? = none

pub fn open_new(traced_from: Figure) {
  @opened = Opened { pose: none, name: "", figure: traced_from, can_hold: true }
}

pub fn open(pose: Pose) {
  @opened = Opened { pose, name: pose.name, figure: pose.figure, can_hold: pose.can_hold }
}

pub view PoseEditor() {
  if @opened is some(opened) { <PoseForm original={opened}/> }
}

view PoseForm(original: Opened) {
  var name = original.name
  var figure = original.figure
  var can_hold = original.can_hold
  var has_tried = false

  fn save() {
    @has_tried = true
    if problem_with(@name, original.pose) is not none { return }
    studio.save_pose(original.pose, unicode.trim(@name), @figure, @can_hold)
    @opened = none
  }

  <EditorDialog
    title={if original.pose is none { "New pose" } else { "Edit pose" }}
    save_label="Save pose"
    problem={if @has_tried { problem_with(@name, original.pose) } else { none }}
    has_changed={
      @name != original.name or @figure != original.figure or @can_hold != original.can_hold
    }
    on.save={save()}
    on.close={@opened = none}
  >
    <FigureEditor figure={edit @figure} original={original.figure}/>
    <div class="stack">
      <label>"Name" <input maxlength="40" value={edit @name}/></label>
      <label>
        "Off the ground" <input type="range" min="0" max="50" value={edit @figure.lift}/>
      </label>
      <label><input type="checkbox" checked={edit @can_hold}/>"Can be held"</label>
      <p class="muted">"A route may pause on this pose only if that's ticked."</p>
      <p class="muted">
        "Drag the blue joints, or tab to one and use the arrow keys, with Shift for small turns. Draw her facing right. Each clip says which way she faces when it plays."
      </p>
      <div class="row">
        <button type="button" class="small" on.click={@figure = @figure.with_limbs_swapped()}>
          "Swap near and far limbs"
        </button>
        <button
          type="button"
          class="small"
          disabled={@figure == original.figure}
          on.click={@figure = original.figure}
        >
          "Reset"
        </button>
      </div>
    </div>
  </EditorDialog>
}

// Poses are chosen by name, so no two may have the same one.
fn problem_with(name: Str, opened: Pose?) -> Text? {
  if unicode.trim(name).is_empty() { return "Give the pose a name." }
  twin = try studio.poses.values().first_where(pose => {
    pose != opened and unicode.name_key(pose.name) == unicode.name_key(name)
  })

  if twin.id == opened?.id and twin.name == opened?.name {
    return "{twin.name} has been changed meanwhile. Give this one another name to keep both."
  }

  "You already have a pose called {twin.name}."
}
