import icons { Icon }
import ../rules/house { Treatment }

pub view TreatmentIcon(treatment: Treatment) {
  drawing = match treatment {
    :thermal => icons.bath
    :herbal => icons.leaf
    :carbonic => icons.bubbles
    :weight => icons.weight
    :mud => icons.mountain
    :massage => icons.hand
  }

  <Icon name={drawing}/>
}
