// The sitting room's walls and furniture. The arm passes in front of all of it.
import ../rules/room

pub view Scenery() {
  <g aria-hidden="true">
    <Walls/>
    <RainyWindow/>
    <Patent/>
    <Motto/>
    <Stands/>
  </g>
}

view Walls() {
  <defs>
    <pattern id="wallpaper" width="64" height="88" patternUnits="userSpaceOnUse">
      <rect class="paper" width="64" height="88"/>
      <rect class="stripe" width="32" height="88"/>
      <path
        class="sprig"
        d="M16 32q-9-5-7-15q8 4 7 15q-1-11 7-15q2 10-7 15M48 76q-9-5-7-15q8 4 7 15q-1-11 7-15q2 10-7 15"
      />
    </pattern>
    <pattern id="panels" x="8" y="500" width="125" height="200" patternUnits="userSpaceOnUse">
      <rect class="wainscot" width="125" height="200"/>
      <rect class="panel" x="14" y="30" width="97" height="130" rx="3"/>
    </pattern>
  </defs>
  <rect fill="url(#wallpaper)" width={room.wall} height="500"/>
  <rect fill="url(#panels)" y="500" width={room.wall} height="200"/>
  <rect class="trim" y="494" width={room.wall} height="13"/>
  <rect class="trim" y="676" width={room.wall} height="24"/>
  <rect class="floor" y={room.floor} width={room.wall} height="40"/>
  <path class="rug" d="M400 700H760l26 24H374z"/>
  <path class="rug-stitch" d="M398 712H762"/>
}

view RainyWindow() {
  <g transform="translate(735 130)">
    <rect class="sky" width="180" height="260"/>
    <circle class="cloud" cx="128" cy="66" r="24"/>
    <path class="far-roofs" d="M0 260v-70l30-24 30 24v-14h14v-22h12v22h20l34-30 40 34v80z"/>
    <path class="near-roofs" d="M0 260v-34h40l28-26 28 26h24v-20h12v20h48v34z"/>
    <path
      class="rain"
      d="M36 30l-5 14M70 70l-5 14M30 110l-5 14M116 118l-5 14M158 24l-5 14M150 150l-5 14M62 146l-5 14"
    />
    <path class="sash" d="M0 0h180v260H0zM90 0v260M0 130h180"/>
    <rect class="trim" x="-16" y="260" width="212" height="13" rx="3"/>
    <path
      class="curtain"
      d="M-26-14h62q-4 120-42 176q12 50 8 122h-28zM206-14h-62q4 120 42 176q-12 50-8 122h28z"
    />
    <path class="pole" d="M-36-14h252"/>
  </g>
}

view Patent() {
  <g transform="translate(84 150) rotate(-2)">
    <rect class="frame" width="130" height="164"/>
    <path class="sketch" d="M40 24v58q0 40 30 40t28-26t-22-20t-10 20q6 6 12-2"/>
    <text class="caption" x="65" y="148">"Fig. 1"</text>
  </g>
}

view Motto() {
  <g transform="translate(560 180)">
    <path class="string" d="M-44-34L0-62 44-34"/>
    <rect class="frame" x="-78" y="-36" width="156" height="72" rx="4"/>
    <text class="caption" y="-4">"Patience"</text>
    <text class="caption" y="18">"is a virtue"</text>
  </g>
}

view Stands() {
  <Stand x={820.0} top={550.0} half_width={42.0}/>
  <Stand x={230.0} top={560.0} half_width={46.0}/>
  <Stand x={80.0} top={552.0} half_width={36.0}/>
  <path class="dish" d="M42 538q6 8 14 8h48q8 0 14-8"/>
  <path class="leg" d="M500 640l-14 58M590 640l14 58M492 676h106"/>
  <rect class="wood" x="468" y="628" width="150" height="16" rx="8"/>
}

view Stand(x: F64, top: F64, half_width: F64) {
  <g transform="translate({x} 0)">
    <path class="leg" d="M0 {top + 8.0}V668M-26 697q4-26 26-29q22 3 26 29"/>
    <ellipse class="wood" cy={top + 58.0} rx="9" ry="15"/>
    <rect class="wood" x={-half_width} y={top} width={half_width * 2.0} height="12" rx="6"/>
  </g>
}
