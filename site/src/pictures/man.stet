// Mr. Plumley, drawn over the capsules that the arm meets (rules/room.stet).
import ../rules/plane { Point, limited, point }
import ../rules/remarks { Mood }

const eye = point(591, 410)

// His eye follows the point that he's `watching`.
pub view Man(watching: Point, mood: Mood) {
  <g class="man" data-mood={mood.name}>
    <Legs/>
    <Cardigan/>
    <Head/>
    <Face watching={watching} mood={mood}/>
  </g>
}

view Legs() {
  <path class="sock" d="M629 660h26v26h-26z"/>
  <path class="trousers" d="M520 578H634a26 26 0 0 1 26 26l1 62h-39l-1-36H520z"/>
  <g class="foot">
    <path class="slipper" d="M628 699q-4-20 8-21q14 6 26-2q26-2 28 14q0 9-10 9z"/>
    <circle class="pompom" cx="668" cy="677" r="6"/>
  </g>
}

view Cardigan() {
  <path class="wool" d="M465.2 505.8A62 62 0 0 1 586.8 530.2L576.8 580.2A62 62 0 0 1 455.2 555.8z"/>
  <path
    class="knit"
    d="M459 540l10 10 10-8 10 11 10-8M455 562l10 10 10-8 10 11 10-8 10 11M463 601q44 28 100-2"
  />
  <path class="shirt" d="M548 458q26 8 36 40l-22-8z"/>
  <circle class="button" cx="579" cy="516" r="3"/>
  <circle class="button" cx="576" cy="535" r="3"/>
  <path class="skin" d="M604 553q30-6 38 12q3 14-10 15h-28z"/>
  <path class="wool" d="M510 506q-6 44 14 68q8 8 22 8h62v-30h-48q-8-20-10-48"/>
  <ellipse class="patch" cx="532" cy="562" rx="10" ry="13" transform="rotate(-35 532 562)"/>
}

view Head() {
  <rect class="skin" x="508" y="378" width="106" height="84" rx="42"/>
  <path
    class="hair"
    d="M511 402q-10 10-4 20q-6 12 5 18q2 12 16 9q12-2 10-16q8-12 0-22q-4-14-16-10q-6-4-11 1z"
  />
  <path class="skin" d="M553 414q-14-8-16 6t15 15"/>
  <path class="bow" d="M578 470l-11-8v18zl14-9 1 18z"/>
}

view Face(watching: Point, mood: Mood) {
  live pupil = eye + limited(watching - eye, 4.0)

  <circle class="cheek" cx="574" cy="434" r="10"/>
  <circle class="lens" cx={eye.x} cy={eye.y} r="12"/>
  if mood == :blissful {
    <path class="line" d="M584 412q7-9 14 0"/>
    <path class="mouth" d="M589 450q9 17 19-2z"/>
  } else {
    <g class="eye">
      <circle
        class="pupil"
        cx={@pupil.x}
        cy={@pupil.y}
        r={if mood == :startled { 2.2 } else { 3.6 }}
      />
    </g>
  }
  <path class="line" d="M579 409l-28 5"/>
  <path class="brow" d="M581 392q10-5 20 0"/>
  <path class="nose" d="M607 414q20-6 21 10q-1 13-20 11"/>
  <path class="hair" d="M611 434q-14-3-21 7q-5 5-12 2q3 13 19 11q10-1 14-8q6 7 14 2q-2-12-14-14z"/>
}
