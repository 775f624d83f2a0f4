// All the clips, as a table to sort and search.
import fields
import icons { Icon }
import extra/data_table { DataTable }
import ../rules/clips { Clip, Stance }
import ../state/studio
import ./clip_editor
import ./sketch { Thumbnail }
import ./tool { Tool }

data Row { id: Int, name: Text, from: Text, to: Text, frames: Int, reverses: Text, mirrors: Text }
Row is fields.Fields

fn row_of(clip: Clip) -> Row {
  Row {
    id: clip.id,
    name: clip.name,
    from: studio.describe(clip.from),
    to: studio.describe(clip.to),
    frames: clip.frames,
    reverses: if clip.can_reverse { "Yes" } else { "No" },
    mirrors: if clip.can_mirror { "Yes" } else { "No" },
  }
}

pub view ClipTable() {
  live columns = [
    data_table.column("name", "Clip"),
    data_table.column("from", "From"),
    data_table.column("to", "To"),
    data_table.column("frames", "Frames"),
    data_table.column("reverses", "Reversible", searchable: false),
    data_table.column("mirrors", "Mirrorable", searchable: false),
    data_table.actions_column("Change", width: 96),
  ]
  live rows = studio.clips.values().map(clip => row_of(clip))
  live table = data_table.table(@rows, row => "{row.id}", @columns)

  <section class="panel stack">
    <header>
      <h2>"Your clips"</h2>
      <p>"Each one is a movement that you've drawn, from one pose to another."</p>
    </header>
    <DataTable
      table={@table}
      label="Clips"
      empty="No clips yet. Link two poses with your first one."
    >
      view cell(row, field) {
        <Cell id={row.id} field={field} text={@table.cell_text(row, field)}/>
      }
      view buttons() {
        <button class="primary" on.click={clip_editor.open_new(studio.here, newest_pose())}>
          <Icon name={icons.plus}/>"New clip"
        </button>
      }
    </DataTable>
  </section>
}

// The pose that was drawn last is the likeliest to need a clip.
fn newest_pose() -> Stance {
  Stance { ..studio.here, pose: studio.poses.keys().last() else studio.here.pose }
}

view Cell(id: Int, field: Str, text: Str) {
  clip = studio.clips.get(id) else return

  match field {
    "name" => <strong>{text}</strong>
    "from" => <StanceCell stance={clip.from}/>
    "to" => <StanceCell stance={clip.to}/>
    "actions" => <span class="actions">
      <Tool icon={icons.pencil} label="Edit {clip.name}" on.click={clip_editor.open(clip)}/>
      <Tool icon={icons.trash_2} label="Delete {clip.name}" on.click={studio.delete_clip(clip)}/>
    </span>
    else => <span class.muted={text == "No"}>{text}</span>
  }
}

view StanceCell(stance: Stance) {
  <span class="stance">
    <span class="paper"><Thumbnail stance={stance}/></span>
    <span>
      {studio.name_of(stance.pose)} <span class="muted">", facing {stance.facing.name}"</span>
    </span>
  </span>
}
