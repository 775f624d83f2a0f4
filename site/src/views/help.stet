// The keyboard's shortcuts, and the dialog that explains the page.
import widgets/dialog
import widgets/shortcuts { Command }
import ../state/player
import ../state/studio

type Shortcut = play | previous_frame | next_frame | step_back | undo | redo | help

const everywhere: List<Command<Shortcut>> = [
  Command { id: :undo, label: "Undo", keys: "mod+z" },
  Command { id: :redo, label: "Redo", keys: "mod+shift+z" },
  Command { id: :help, label: "Help", keys: "?" },
]

const while_animating: List<Command<Shortcut>> = everywhere + [
  Command { id: :play, label: "Play or pause", keys: "p" },
  Command { id: :previous_frame, label: "Previous frame", keys: "," },
  Command { id: :next_frame, label: "Next frame", keys: "." },
  Command { id: :step_back, label: "Take the last clip off the trail", keys: "backspace" },
]

var listener = shortcuts.Listener()
var is_open = false

pub fn open() { @is_open = true }

// The trail's keys work only while it can be seen.
pub fn press(key: KeyEvent, is_animating: Bool) {
  commands = if is_animating { while_animating } else { everywhere }
  pressed = @listener.press(key, commands) else return
  match pressed {
    :play => player.toggle()
    :previous_frame => player.pause_at(player.index - 1)
    :next_frame => player.pause_at(player.index + 1)
    :step_back => studio.step_back()
    :undo => studio.undo_change()
    :redo => studio.redo_change()
    :help => open()
  }
}

pub view HelpDialog() {
  if @is_open {
    <dialog.Dialog aria-label="How it works" on.close={@is_open = false}>
      <div class="stack">
        <h2>"How it works"</h2>
        <p>
          "Draw " <b>"poses"</b> ", and link them with " <b>"clips"</b>
          ". Then chain the clips into a " <b>"trail"</b> ", and watch it play."
        </p>
        <ul>
          <li>"Each clip starts in the pose where the last one ended, facing the same way."</li>
          <li>"A clip plays reversed or mirrored only if you've said that it can."</li>
          <li>"The pose at a join is one frame, so clips of 5 and 4 frames last 8 together."</li>
          <li>"To hold a drawing, type its extra frames in the box beside it on the trail."</li>
          <li>
            "If its pose comes up again, “Hold until” holds it in place of the clips between."
          </li>
          <li>"A beat is hit when a clip ends on its frame, in its pose. A hold doesn't count."</li>
        </ul>
        <shortcuts.Sheet commands={while_animating}/>
        <button class="primary" on.click={@is_open = false}>"Got it"</button>
      </div>
    </dialog.Dialog>
  }
}
