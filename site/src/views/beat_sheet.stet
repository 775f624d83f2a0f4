// The beats: a form that adds or changes one, and the list of them all.
import fields
import icons
import extra/data_table
import ../rules/beats { Beat, BeatFrame, Status }
import ../rules/clips { Facing }
import ../rules/goal { max_route_frames }
import ../state/studio
import ./beat_route { BeatRoute }
import ./facing_field { FacingField }
import ./numbers { read_whole }
import ./tool { Tool }
import ./words

var typed_frame = ""
var chosen_pose: Int? = none
var chosen_facing: Facing? = none
var last_opened: Beat? = none
var problem: Text? = none

// Either of these may have gone since it was chosen.
live pose = studio.poses.keys().first_where(id => id == @chosen_pose) else studio.trail.start.pose
live opened = studio.beats_in_order.first_where(beat => beat == @last_opened)

pub view BeatSheet() {
  <section class="panel beats" aria-label="Beats">
    <header>
      <h2>"Beats"</h2>
      <p>"Say which pose a clip should end in, and on which frame."</p>
    </header>
    <div class="halves">
      <div class="sheet">
        <BeatForm/>
        <BeatTable/>
      </div>
      <BeatRoute/>
    </div>
  </section>
}

view BeatForm() {
  <form class="goal-fields" on.submit={save()} on.input={@problem = none}>
    <label>"On frame" <input id="beat-frame" inputmode="numeric" value={edit @typed_frame}/></label>
    <label>
      "Pose"
      <select value={@pose} on.change={@chosen_pose = value}>
        for pose in studio.poses.values() { <option value={pose.id}>{pose.name}</option> }
      </select>
    </label>
    <FacingField aria-label="Facing on the beat" facing={edit @chosen_facing}/>
    <button>
      if @opened is none { "Add beat" } else { "Save beat" }
    </button>
    if @opened is not none {
      <button type="button" class="ghost" on.click={start_afresh()}>"Cancel"</button>
    }
    if @problem is some(message) { <p class="alert danger" role="alert">{message}</p> }
  </form>
}

fn open(beat: Beat) {
  start_afresh()
  @last_opened = beat
  @typed_frame = "{beat.frame}"
  @chosen_pose = beat.pose
  @chosen_facing = beat.facing
}

fn start_afresh() {
  @last_opened = none
  @typed_frame = ""
  @problem = none
  Window.focus("beat-frame")
}

fn save() {
  frame = read_frame(@typed_frame) else {
    @problem = "A beat's frame is a whole number, from 2 to {max_route_frames.with_commas()}."
    return
  }

  match studio.save_beat(@opened, Beat { frame, pose: @pose, facing: @chosen_facing }) {
    none => start_afresh()
    some(:frame_taken) => @problem = "There's already a beat on frame {frame}."
    some(:pose_gone) => @problem = "That pose has been deleted. Choose another."
  }
}

fn read_frame(typed: Str) -> BeatFrame? { BeatFrame.of(try read_whole(typed)) }

data Row { frame: Int, pose: Text, facing: Text }
Row is fields.Fields

view BeatTable() {
  // They're always in frame order.
  live columns = [
    data_table.column("frame", "Frame", sortable: false, width: 54),
    data_table.column("pose", "Pose", sortable: false),
    data_table.column("status", "Status", sortable: false, width: 68, has_data: false),
    data_table.actions_column("Change", width: 68),
  ]
  live rows = studio.beats_in_order.map(beat => Row {
    frame: beat.frame,
    pose: studio.name_of(beat.pose),
    facing: if beat.facing is some(facing) { "facing {facing.name}" } else { "either way" },
  })

  live table = data_table.table(@rows, row => "{row.frame}", @columns, is_paged: false)

  <data_table.Table
    table={@table}
    label="Your beats"
    empty="No beats yet. Try a kick on frame 48."
    cards={false}
    style.max-height="25rem"
  >
    view cell(row, field) { <Cell row={row} field={field}/> }
  </data_table.Table>
}

table tone(status: Status) -> Literal {
  :hit    => "success"
  :ahead  => "neutral"
  :missed => "danger"
}

view Cell(row: Row, field: Str) {
  live beat = studio.book.beats.get(row.frame)

  shown = @beat else return

  match field {
    "frame" => <strong>"{row.frame}"</strong>
    "pose" => <span class="name">{row.pose} <span class="muted">", {row.facing}"</span></span>
    "status" => <StatusBadge status={shown.status(studio.trail)}/>
    else => <span class="actions">
      <Tool icon={icons.pencil} label="Change {words.beat_name(shown)}" on.click={open(shown)}/>
      <Tool
        icon={icons.trash_2}
        label="Remove {words.beat_name(shown)}"
        on.click={studio.remove_beat(shown)}
      />
    </span>
  }
}

view StatusBadge(status: Status) {
  <span class="badge {tone(status)}">{status.title}</span>
}
