// All the poses, to add to, change or start a trail from.
import icons { Icon }
import ../rules/clips { Stance }
import ../rules/sketchbook { Pose }
import ../state/studio
import ./pose_editor
import ./sketch { Thumbnail }
import ./tool { Tool }

pub view PoseGallery(on.start_trail) {
  <section class="panel stack">
    <header>
      <h2>"Your poses"</h2>
      <p>"Each one is a key drawing. Link two with a clip to move between them."</p>
    </header>
    <ul tabindex="-1">
      <li>
        <button
          class="plain new"
          on.click={pose_editor.open_new(studio.figure_of(studio.here.pose))}
        >
          <Icon name={icons.plus}/>"New pose"
        </button>
      </li>
      for pose in studio.poses.values() {
        <PoseCard pose={pose} on.start_trail={on.start_trail()}/>
      }
    </ul>
  </section>
}

view PoseCard(pose: Pose, on.start_trail) {
  live stance = Stance { pose: pose.id, facing: :right }
  live clip_count = studio.clips.count((_, clip) => clip.touches(pose.id))

  <li class="paper pose light">
    <button class="plain" aria-label="Edit {pose.name}" on.click={pose_editor.open(pose)}>
      <Thumbnail stance={@stance}/>
      <strong class="clipped">{pose.name}</strong>
      <small>{@clip_count.with_noun("clip", "clips")}</small>
    </button>
    <div class="tools">
      <Tool
        icon={icons.flag}
        label="Start a new trail at {pose.name}"
        on.click={
          studio.start_at(@stance)
          on.start_trail()
        }
      />
      <Tool
        icon={icons.copy_icon}
        label="Trace a new pose from {pose.name}"
        on.click={pose_editor.open_new(pose.figure)}
      />
      <Tool
        icon={icons.trash_2}
        label="Delete {pose.name}"
        disabled={studio.poses.size == 1}
        on.click={studio.delete_pose(pose.id)}
      />
    </div>
  </li>
}
