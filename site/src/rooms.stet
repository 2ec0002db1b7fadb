// The floors that come with the page, from the easiest to the hardest. The courtyard comes last,
// and its plan is only the first of as many as the player cares to cut.
import ./puzzle { Puzzle }

pub table Room | title: Str {
  doorstep     | "The Doorstep"
  pantry       | "The Pantry"
  porch        | "The Porch"
  scullery     | "The Scullery"
  kitchen      | "The Kitchen"
  boathouse    | "The Boathouse"
  orangery     | "The Orangery"
  gallery      | "The Gallery"
  great_hall   | "The Great Hall"
  courtyard    | "The Courtyard"
}

pub fn Room.puzzle(self) -> Puzzle {
  Puzzle.read(plan_of(self).lines().map(row => Text(row))) else panic("a room breaks the rules")
}

// Each plan is the completed arrangement, with its fixed tiles in capitals.
fn plan_of(room: Room) -> Str {
  match room {
    :doorstep => """
      back buck DUCK
      bask busk dusk
      BASS bask BUSK
      """
    :pantry => """
      harp HARD hark HAWK
      warp ward HARD hark
      CARP card lard lark
      """
    :porch => """
      TORT toot took ROOK
      tore tort toot root
      sore sort SOOT foot
      SOLE sore sort FORT
      """
    :scullery => """
      gall wall wail RAIL
      HALL tall tail bail
      hale tale TALL ball
      HAKE take tale BALE
      """
    :kitchen => """
      slot SLOW plow prow CROW
      shot show slow PLOW prow
      shod shop SLOP plop prop
      SHAD shod shop slop PLOP
      """
    :boathouse => """
      PILL mill gill gall GULL
      pile mile MILL mall gall
      pine MINE mile male gale
      PIKE mike mite MATE gate
      """
    :orangery => """
      gale gall TALL tell TEAL
      HALE hall ball bell tell
      hare hale BALE ball TALL
      harp hare bare bale tale
      CARP care dare DALE kale
      """
    :gallery => """
      worm WORN born boon moon LOON
      warm warn barn BORN morn moon
      WARS ware warn worn CORN morn
      bars bare WARE wore core MORE
      BASS base bare bore PORE lore
      """
    :great_hall => """
      LOUT tout TOOT tool fool FOWL
      lost lout loot toot foot fool
      most LOST loft LOOT soot foot
      MIST list lift loft soft SOOT
      fist gist LIST lift sift soft
      FISH fist gist gift RIFT sift
      """
    :courtyard => """
      SEAT sear tear TEAL
      scat SCAR sear seal
      scad scam seam SEAS
      SHAD sham spam spas
      """
  }
}
