// The dialog in which two poses are linked by a clip.
import unicode
import ../art/film
import ../state/player
import ../rules/clips { Clip, ClipFrames, Facing, Motion, Spin, Stance }
import ../state/studio
import ./editor_dialog { EditorDialog }
import ./numbers { read_whole }
import ./stage { Stage }

// A new clip's id means nothing until it's saved.
data Opened { clip: Clip, is_new: Bool }

var opened: Opened? = none

pub fn open(clip: Clip) { @opened = Opened { clip, is_new: false } }

pub fn open_new(from: Stance, to: Stance) {
  @opened = Opened {
    clip: Clip { id: 0, name: "", from, to, frames: 6, can_mirror: true },
    is_new: true,
  }
}

pub view ClipEditor() {
  if @opened is some(opened) {
    <ClipForm key={opened.clip.id} original={opened.clip} is_new={opened.is_new}/>
  }
}

view ClipForm(original: Clip, is_new: Bool) {
  var draft = original
  var typed_frames = "{original.frames}"
  var problem: Text? = none

  live frames = read_frames(@typed_frames)
  live clip = Clip { ..@draft, frames: @frames else original.frames }
  live usual_name = "{studio.name_of(@draft.from.pose)} to {studio.name_of(@draft.to.pose)}"

  fn save() {
    name = unicode.trim(@draft.name)
    if @frames is none {
      @problem = "A clip has from 2 to {clips.max_clip_frames} frames, counting both of its poses."
    } else if studio.save_clip(if is_new { none } else { some(original) }, Clip {
      ..@clip,
      name: if name.is_empty() { @usual_name } else { name },
    }) {
      @opened = none
    } else {
      @problem = "One of these poses has been deleted. Choose another."
    }
  }

  <EditorDialog
    title={if is_new { "New clip" } else { "Edit clip" }}
    save_label="Save clip"
    problem={@problem}
    has_changed={@clip != original}
    on.save={save()}
    on.close={@opened = none}
  >
    <div class="stack">
      <Preview clip={@clip}/>
      <MotionFields motion={edit @draft.motion}/>
    </div>
    <div class="stack" on.input={@problem = none}>
      <label>
        "Name" <input autofocus maxlength="40" placeholder={@usual_name} value={edit @draft.name}/>
      </label>
      <StanceFields label="From" stance={edit @draft.from}/>
      <StanceFields label="To" stance={edit @draft.to}/>
      <label>
        "Frame count"
        <input inputmode="numeric" aria-label="Frame count" value={edit @typed_frames}/>
        <small>"Count the first pose and the last."</small>
      </label>
      <label><input type="checkbox" checked={edit @draft.can_reverse}/>"Can be reversed"</label>
      <label><input type="checkbox" checked={edit @draft.can_mirror}/>"Can be mirrored"</label>
    </div>
  </EditorDialog>
}

fn read_frames(typed: Str) -> ClipFrames? { ClipFrames.of(try read_whole(typed)) }

view StanceFields(label: Str, edit stance: Stance) {
  <div class="stance">
    <label>
      {label}
      <select value={edit @stance.pose}>
        for pose in studio.poses.values() { <option value={pose.id}>{pose.name}</option> }
      </select>
    </label>
    <select aria-label="{label}, facing" value={edit @stance.facing}>
      for facing in Facing.all {
        <option value={facing.name}>"facing {facing.name}"</option>
      }
    </select>
  </div>
}

view MotionFields(edit motion: Motion) {
  <div class="motion">
    <label>
      "Travel" <input type="range" min="-200" max="200" step="5" value={edit @motion.travel}/>
    </label>
    <label>"Hop" <input type="range" min="0" max="60" value={edit @motion.hop}/></label>
    <label>
      "Somersault"
      <select value={edit @motion.spin}>
        for spin in Spin.all {
          <option value={spin.name}>
            if spin == :no_spin { "none" } else { {spin.name} }
          </option>
        }
      </select>
    </label>
  </div>
}

view Preview(clip: Clip) {
  var index = 0
  live frames = film.frames_of_clip(clip, studio.poses)

  // It rests on each pose for a moment, so that the two ends can be told apart.
  task play {
    run while not @frames.is_empty()
    restart on @frames

    loop {
      for next in 0..@frames.size {
        @index = next
        await sleep(if 0 < next < @frames.size - 1 { 1s / player.frame_rate } else { 500ms })
      }
    }
  }

  <Stage frames={@frames} index={@index}/>
}
