import ../rules/clips { Facing }

// Asks which way a pose has to face. None is either way.
pub view FacingField(edit facing: Facing?, ...select) {
  <label>
    "Facing"
    <select value={edit @facing} ...>
      <option value="">"either"</option>
      for way in Facing.all { <option value={way.name}>{way.name}</option> }
    </select>
  </label>
}
