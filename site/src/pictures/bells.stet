// A puzzle's doorbells. One that's ringing has its button sunk, and ripples on both sides.
import ../rules/contacts { bell_radius }
import ../rules/senses
import ../rules/world { World }
import ./svg { coordinates }

pub view Bells(scene: World, share: F64) {
  <g>
    for index, bell in scene.bells key index {
      is_ringing = senses.is_ringing(scene, index)
      <g class="bell" class.ringing={is_ringing} transform="translate({coordinates(bell)})">
        <circle class="plate" r={bell_radius - 1.0}/>
        <circle
          class="progress"
          r="13"
          pathLength="1"
          stroke-dasharray="{share.to_fixed(2)} 2"
          transform="rotate(-90)"
        />
        <circle class="button" r={if is_ringing { 6.0 } else { 9.0 }}/>
        if is_ringing {
          <path
            class="ripples"
            d="M21-15a26 26 0 0 1 0 30M29-21a36 36 0 0 1 0 42M-21-15a26 26 0 0 0 0 30M-29-21a36 36 0 0 0 0 42"
          />
        }
      </g>
    }
  </g>
}
