// The help that a player has taken, and the medal that it leaves in reach.
import json { Json }

pub table Medal | title: Str | terms: Str {
  gold          | "Gold"     | "for no help at all"
  silver        | "Silver"   | "for using the offer, but no hint"
  bronze        | "Bronze"   | "for taking any hint"
}

// Unless it `is_recorded`, there may have been any amount more, as in a save from before medals.
pub data Help { hints: Size, used_offer: Bool, is_recorded: Bool }

pub Help is Json

pub const no_help = Help { hints: 0, used_offer: false, is_recorded: true }
pub const unrecorded = Help { ..no_help, is_recorded: false }

pub fn Help.medal(self) -> Medal {
  claim (result == :gold) == (self == no_help)
  claim (result == :silver) == (self == Help { ..no_help, used_offer: true })

  if @hints > 0 or not @is_recorded { :bronze } else if @used_offer { :silver } else { :gold }
}

// Whether this is at least as much help as `other`, of every kind.
pub spec fn Help.covers(self, other: Help) -> Bool {
  @hints >= other.hints
    and (@used_offer or not other.used_offer)
    and (other.is_recorded or not @is_recorded)
}

// Joins two accounts of one attempt's help, either of which may be out of date.
pub fn Help.joined(self, other: Help) -> Help {
  claim result.covers(self) and result.covers(other)

  // It makes none up.
  claim every most: Help {
    if most.covers(self) and most.covers(other) { most.covers(result) }
  }

  Help {
    hints: max(@hints, other.hints),
    used_offer: @used_offer or other.used_offer,
    is_recorded: @is_recorded and other.is_recorded,
  }
}

// Taking more help never earns a better medal.
pub proof fn help_never_pays(less: Help, more: Help) {
  require more.covers(less)
  claim Int(more.medal()) >= Int(less.medal())
}

expect no_help.medal() == :gold and unrecorded.medal() == :bronze
expect Help { ..no_help, used_offer: true }.medal() == :silver
expect Help { ..no_help, hints: 1, used_offer: each(false, true) }.medal() == :bronze
