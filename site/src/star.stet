import icons { Icon }

// Solid or an outline, since a high-contrast theme takes away the colors.
pub view Star(is_earned: Bool) {
  <Icon name={icons.star} fill={if is_earned { "currentColor" } else { "none" }}/>
}
