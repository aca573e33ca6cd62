import icons { Drawing, Icon }

// A button that shows only an icon, and has its label as a tooltip.
pub view Tool(label: Str, icon: Drawing, ...button) {
  <button class="ghost icon small" aria-label={label} data-tip={label} ...>
    <Icon name={icon}/>
  </button>
}
