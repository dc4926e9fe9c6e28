// The loose things, each drawn around its center of mass.
import ../rules/things { Thing }

pub view LooseThing(thing: Thing, is_passing: Bool) {
  <g
    class="thing"
    class.passing={is_passing}
    data-kind={thing.kind.name}
    transform="translate({thing.center.x.to_fixed(1)} {thing.center.y.to_fixed(1)}) rotate({thing.angle.to_degrees().to_fixed(1)})"
  >
    match thing.kind {
      :teacup => <Teacup/>
      :lamp => <Lamp/>
      :soap => <Soap/>
      :hat => <Hat/>
    }
  </g>
}

view Teacup() {
  <circle class="cup-handle" cx="-29" cy="-6" r="8"/>
  <circle class="cup-handle-glaze" cx="-29" cy="-6" r="8"/>
  <path class="china" d="M-11 19h22l5 8h-32z"/>
  <path class="china" d="M-29-24h58q1 44-29 46q-30-2-29-46z"/>
  <path class="willow" d="M-24-11q6-7 12 0t12 0t12 0t12 0M-9 5h.1M0 9h.1M9 5h.1"/>
  <ellipse class="tea" cy="-24" rx="29" ry="4"/>
}

view Lamp() {
  <defs>
    <radialGradient id="lamplight">
      <stop offset="0.2" stop-color="#fff3b0" stop-opacity="0.85"/>
      <stop offset="1" stop-color="#fff3b0" stop-opacity="0"/>
    </radialGradient>
  </defs>
  <circle fill="url(#lamplight)" stroke="none" cy="-72" r="120"/>
  <rect class="brass" x="-7" y="-60" width="14" height="36"/>
  <rect class="brass" x="-23" y="30" width="46" height="11" rx="5"/>
  <circle class="jar" cy="4" r="31"/>
  <path class="shine" d="M-20 0q2-14 14-18"/>
  <path class="shade" d="M-23-106h46l13 48h-72z"/>
  <path class="pleats" d="M-11-102l-7 40M0-102v40M11-102l7 40"/>
}

view Soap() {
  <rect class="soap" x="-31" y="-17" width="62" height="34" rx="17"/>
  <text class="stamp" y="5">"SOAP"</text>
  <circle class="suds" cx="18" cy="-22" r="6"/>
  <circle class="suds" cx="28" cy="-31" r="3.5"/>
}

view Hat() {
  <path class="felt" d="M-27 10v-19a27 27 0 0 1 54 0v19z"/>
  <path class="band" d="M-27 0h54v9h-54z"/>
  <path class="felt" d="M-45 8q45 4 90 0q1 12-13 13h-64q-14-1-13-13z"/>
  <path class="shine" d="M-17-13q2-12 12-15"/>
}
