// "Show the words that fit", as tabs share it.

pub data Switch { is_on: Bool, turned_on_at: Moment? }

// When it was last turned on, if that's news to a tab that had it as `heard`. It may be off again
// by now. The page from before backups doesn't say when, so then it's taken to be `now`.
pub fn Switch.turned_on_since(self, heard: Switch, now: Moment) -> Moment? {
  if @turned_on_at is not none and @turned_on_at != heard.turned_on_at { return @turned_on_at }
  if @is_on and not heard.is_on { now } else { none }
}
