import icons { Icon }

// A button that shows only an icon.
pub view Tool(icon: icons.Drawing, label: Str, ...button) {
  <button class="ghost icon" aria-label={label} data-tip={label} ...><Icon name={icon}/></button>
}
