// The medals, as they're drawn.
import ./anatomy { Anatomy }
import ./medals { Help, Medal }
import ./phrases

// A medal is a round glazed tile. Bronze bears the fish, gold the bird, and silver what's between.
const fish = Anatomy(0.0)
const flying_fish = Anatomy(0.5)
const bird = Anatomy(1.0)

pub view Medallion(medal: Medal) {
  live parts = match medal {
    :gold => bird
    :silver => flying_fish
    :bronze => fish
  }

  <svg class="medallion {medal.name}" viewBox="0 0 100 100" aria-hidden="true">
    <path
      class="ribbon"
      d="M 22 60 L 5 92 L 22 89 L 30 99 L 50 62 L 70 99 L 78 89 L 95 92 L 78 60 Z"
    />
    <circle class="rim" cx="50" cy="45" r="43"/>
    <circle class="field" cx="50" cy="45" r="35"/>
    <g class="relief" transform="translate(18 15) scale(0.68)">
      <path d={@parts.far_wing.outline}/>
      <path d={@parts.tail.outline}/>
      <path d={@parts.belly_fin}/>
      <path d={@parts.beak}/>
      <path d={@parts.body}/>
      <path d={@parts.near_wing.outline}/>
      <circle cx={@parts.eye.x} cy={@parts.eye.y} r="2.6"/>
    </g>
  </svg>
}

// The medal that some help earns, in a picture and in words, with the hints taken.
pub view Award(help: Help) {
  <span class="award">
    <Medallion medal={help.medal()}/>
    <span>
      <b>{help.medal().title}</b> ", " <span class="hints">{phrases.hints_taken(help)}</span>
    </span>
  </span>
}
