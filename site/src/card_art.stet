// How each card looks, and what it says about itself.
import icons { Icon }
import ./cards { Card }
import ./cheese { Care }

pub view CardFace(card: Card) {
  <Icon name={icon_of(card)}/>
  <span class="card-title">{card.title()}</span>
}

table icon_of(card: Card) -> icons.Drawing {
  :act(:left)  => icons.arrow_left
  :act(:right) => icons.arrow_right
  :act(:up)    => icons.arrow_up
  :act(:down)  => icons.arrow_down
  :act(:lift)  => icons.arrow_up_from_line
  :act(:put)   => icons.arrow_down_to_line
  :act(:turn)  => care_icon(:turn)
  :act(:wash)  => care_icon(:wash)
  :when(_)     => icons.eye
  :otherwise   => icons.split
  :until(_)    => icons.repeat
}

// A care looks the same on its card, in a recipe and in a diary.
pub table care_icon(care: Care) -> icons.Drawing {
  :turn => icons.refresh_cw
  :wash => icons.droplets
}

// The suits' colors are in style.css.
pub table suit_of(card: Card) -> Literal {
  :act(:lift) or :act(:put) => "carry"
  :act(:turn)               => "turn"
  :act(:wash)               => "wash"
  :act(_)                   => "drive"
  else                      => "inspect"
}

pub table explanation(card: Card) -> Str {
  :act(:left)  => "Move one place toward the hatch."
  :act(:right) => "Move one place toward the chute."
  :act(:up)    => "Raise the gripper one tier."
  :act(:down)  => "Lower the gripper one tier."
  :act(:lift)  => "Pick up the wheel that's here."
  :act(:put)   => "Put the wheel on this shelf. At the chute, this ships it."
  :act(:turn)  => "Turn the wheel that the cart is holding."
  :act(:wash)  => "Wash the wheel that the cart is holding."
  :when(_)     => "Inspect this spot, and play the cards inside if the answer is yes."
  :otherwise   => "Play the cards inside if the If just above was answered no."
  :until(_)    => "Inspect this spot. If the answer is no, play the cards inside and ask again."
}
