// Enter and the space bar, which pick a piece up and then put it where it's aimed.
import ../rules/pictures { Picture }
import ./hand

fn is_activation(key: KeyEvent) -> Bool { key.key is "Enter" | " " and not key.repeat }

pub fn pick_up(group: [Picture], key: KeyEvent) {
  if hand.is_holding or not is_activation(key) { return }
  key.prevent_default()
  key.stop_propagation()
  hand.pick_up(group)
  hand.aim_at_gap()
}

pub fn put(key: KeyEvent) {
  if not is_activation(key) { return }
  picture = hand.held.first() else return
  key.prevent_default()
  hand.put()

  // The focus may be on a dot that's about to go, so it moves to what was carried.
  Window.focus("piece-{picture.name}")
}
