import icons { Icon }

// Solid or an outline, since a high-contrast theme takes away the colors.
pub view Star(is_earned: Bool) {
  <Icon name={icons.star} fill={if is_earned { "currentColor" } else { "none" }}/>
}

pub view StarRow(stars: Int) {
  <span class="stars" role="img" aria-label="{stars} of 3 stars">
    for star in 0..3 {
      <span class.earned={star < stars}><Star is_earned={star < stars}/></span>
    }
  </span>
}
