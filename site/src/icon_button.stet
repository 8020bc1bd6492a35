import icons { Icon }

// The label is both its tooltip and its name for a screen reader.
pub view IconButton(icon: icons.Drawing, label: Str, ...button) {
  <button class="ghost icon" aria-label={label} data-tip={label} ...><Icon name={icon}/></button>
}
