// The mark on a moment that's only for the tagged children's families.
import icons { Icon }

pub view NotShared() {
  <small class="not-shared"><Icon name={icons.lock}/>"Not shared with the whole group"</small>
}
