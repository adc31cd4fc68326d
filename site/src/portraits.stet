// Small pictures of a body or of one limb. The text beside each one says the same thing.
import ./art
import ./body { Body, Limb }

// The limbs in `unknown` may or may not be there, and are drawn as ghosts.
pub view Portrait(body: Body, unknown: [Limb] = []) {
  <svg class="portrait" viewBox="-40 -43 64 78" aria-hidden="true">
    for limb in Limb.all {
      if unknown.has(limb) {
        <path class="unknown" d={art.outline(limb)}/>
      } else if body.has(limb) {
        <path data-limb={limb.name} d={art.outline(limb)} fill={art.color(limb)}/>
      }
    }
    <path d={art.trunk} fill={art.skin(body)}/>
    <circle cx="3" cy="-3" r="8" fill={art.eye_white}/>
    <circle cx="5" cy="-3" r="4" fill={art.ink}/>
  </svg>
}

pub view LimbIcon(limb: Limb) {
  <svg class="limb-icon" viewBox={art.frame(limb)} aria-hidden="true">
    <path d={art.outline(limb)} fill={art.color(limb)}/>
  </svg>
}
