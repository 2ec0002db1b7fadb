// "Show the words that fit", as tabs share it.

// An older page doesn't say when it turns the switch on.
pub data Switch { is_on: Bool, turned_on_at: Moment? }

// It may have been turned off again before this tab heard.
pub fn Switch.was_turned_on_since(self, earlier: Switch) -> Bool {
  (@turned_on_at is not none and @turned_on_at != earlier.turned_on_at)
    or (@is_on and not earlier.is_on)
}
