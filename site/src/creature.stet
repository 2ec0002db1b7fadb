// The picture on a tile.
import colors { Color }
import ./anatomy { Anatomy, Limb, during, mix }
import ./glaze

// A word that no ladder reaches has no percentage. It's drawn as an egg, which could be either.
pub view Picture(percent_bird: Int?) {
  <svg class="picture" viewBox="0 0 100 100" aria-hidden="true">
    if percent_bird is some(percent) {
      <Scenery share={F64(percent) / 100.0}/>
      <g class="swimmer"><Creature share={F64(percent) / 100.0}/></g>
    } else {
      <Egg/>
    }
  </svg>
}

// The sea drains down the tile as its creature takes to the air.
view Scenery(share: F64) {
  live surface = mix(-25.0, 125.0, share)

  <rect class="ground" width="100" height="100" fill={glaze.ground.at(share)}/>
  <path
    class="cloud"
    opacity={during(share, 0.55, 0.9)}
    d="M 72 19 a 4 4 0 0 1 3 -7 a 6 6 0 0 1 11 -1 a 4.2 4.2 0 0 1 5 8 Z"
  />
  <path class="sea" d="M -12.5 {@surface} {"q 12.5 7 25 0 ".repeat(5)} V 130 H -12.5 Z"/>
  <g class="bubbles" opacity={1.0 - during(share, 0.15, 0.4)}>
    <circle cx="90" cy="33" r="1.6"/>
    <circle cx="85" cy="24" r="2.3"/>
    <circle cx="89" cy="13" r="3.1"/>
  </g>
}

view Creature(share: F64) {
  live parts = Anatomy(share)
  live back = glaze.back.at(share)
  live wing = glaze.wing.at(share)

  <g class="creature" transform="translate(4 5) scale(0.92)">
    <g class="far-wing"><Fan limb={@parts.far_wing} color={@wing}/></g>
    <g class="tail"><Fan limb={@parts.tail} color={@wing}/></g>
    <path d={@parts.belly_fin} fill={@wing}/>
    <path class="legs" d={@parts.legs}/>
    <path class="beak" d={@parts.beak}/>
    <path class="body" d={@parts.body} fill={@back}/>
    <path d={@parts.belly} fill={glaze.belly.at(share)} stroke="none"/>
    <path d={@parts.body} fill="none"/>
    <path class="detail" opacity={@parts.scales} d={scales}/>
    <path class="detail" d="{@parts.gill} {@parts.mouth}"/>
    <g class="near-wing"><Fan limb={@parts.near_wing} color={@wing}/></g>
    <circle class="eye" cx={@parts.eye.x} cy={@parts.eye.y} r={@parts.eye_size}/>
    <circle class="pupil" cx={@parts.eye.x + 0.6} cy={@parts.eye.y} r="1.7"/>
  </g>
}

const scales = "M 61 35 q -4 3 0 6 M 54 35 q -4 3 0 6 M 47 37 q -4 3 0 6"
  + " M 41 41 q -4 3 0 6 q -4 3 0 6 M 34 44 q -4 3 0 6"

view Fan(limb: Limb, color: Color) {
  <path d={limb.outline} fill={color}/>
  <path class="detail" d={limb.rays}/>
}

view Egg() {
  <rect width="100" height="100" fill="#cdbb9a"/>
  <g class="egg">
    <path d="M 50 16 C 62 16 70 36 70 49 C 70 62 61 70 50 70 C 39 70 30 62 30 49 C 30 36 38 16 50 16 Z"/>
    <circle cx="44" cy="36" r="1.6"/>
    <circle cx="58" cy="44" r="2.2"/>
    <circle cx="42" cy="54" r="2"/>
    <circle cx="55" cy="59" r="1.3"/>
  </g>
}
