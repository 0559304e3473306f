// An evening's rating, out of three chef's hats.
import icons { Icon }

pub view Hats(count: Int, ...span) {
  <span role="img" aria-label="{count} of 3 hats" ...>
    for hat in 0..3 {
      <i class.earned={hat < count}><Icon name={icons.chef_hat}/></i>
    }
  </span>
}
