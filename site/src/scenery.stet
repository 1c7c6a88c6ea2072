// The rock pool that the crabs live in. None of it is part of the game.

const shore = "M-10-10H970V610H-10z M60 70C150 10 300 46 430 26S740 8 860 52C950 90 926 210 944 310"
  + "S950 520 850 562C730 606 600 572 470 586S170 604 84 546C0 490 34 380 18 290S0 120 60 70z"

pub view Seabed() {
  <defs>
    <radialGradient id="water" cy="0.55" r="0.68">
      <stop offset="0" stop-color="#f6ebc4"/>
      <stop offset="0.42" stop-color="#d3e7c6"/>
      <stop offset="0.75" stop-color="#7cc9bd"/>
      <stop offset="1" stop-color="#2c95a0"/>
    </radialGradient>
    <pattern id="grains" width="130" height="96" patternUnits="userSpaceOnUse">
      <path class="grains" d="M12 14h0M58 30h0M101 12h0M30 66h0M84 78h0M118 52h0M66 58h0"/>
      <path class="ripple" d="M8 42q14-7 28 0t28 0M74 90q12-6 24 0t24 0"/>
    </pattern>
  </defs>
  <rect width="960" height="600" fill="url(#water)"/>
  <rect width="960" height="600" fill="url(#grains)"/>
  <g class="glints">
    <path d="M120 150q50-34 110-14t120-22M610 96q60 26 120 4t110 30M90 430q50 30 120 22"/>
    <path d="M330 540q70-26 140-6t130-10M770 250q50-22 110 4M250 250q30-20 70-16"/>
  </g>
  <path class="shallows" d={shore}/>
  <path class="shore" d={shore} fill-rule="evenodd"/>
  <Weed x={66} y={140}/>
  <Weed x={892} y={128}/>
  <Weed x={92} y={566}/>
  <Rock x={34} y={66} scale={1.2}/>
  <Rock x={150} y={36} scale={0.75}/>
  <Rock x={690} y={24} scale={0.6}/>
  <Rock x={920} y={70} scale={1.15}/>
  <Rock x={16} y={590} scale={1.15}/>
  <Rock x={170} y={612} scale={0.7}/>
  <Rock x={935} y={612} scale={1.25}/>
  <Starfish x={44} y={34}/>
  <Starfish x={914} y={566}/>
}

// The shy crab hides behind this.
pub view Thicket() {
  <g transform="scale(0.85 0.72)">
    <Weed x={-76} y={8}/>
    <Weed x={-14} y={10}/>
    <Weed x={18} y={8}/>
  </g>
}

pub view Wave() {
  <path
    class="wave"
    d="M-700-20H-60q70 55 10 110t10 110 0 110 10 110-10 110 0 110H-700q50-110 0-220t0-220 0-220z"
  />
}

// The rain is drawn a tile too large, so that it can slide by a tile and start again.
pub view Storm() {
  <g class="storm">
    <defs>
      <pattern id="rain" width="90" height="120" patternUnits="userSpaceOnUse">
        <path class="rain" d="M30 4l-21 28M78 30l-18 24M46 66l-24 32M84 88l-15 20"/>
      </pattern>
    </defs>
    <rect class="gloom" width="960" height="600"/>
    <rect class="downpour" y="-120" width="1050" height="720" fill="url(#rain)"/>
    <path class="lightning" d="M640 40l-52 104h38l-46 108 104-140h-42l44-72z"/>
    <g class="clouds">
      for index in 0..8 {
        <ellipse cx={index * 140} cy={index % 2 * 22} rx="110" ry="58"/>
      }
    </g>
  </g>
}

view Rock(x: Int, y: Int, scale: F64) {
  <g transform="translate({x} {y}) scale({scale})">
    <path class="rock" d="M-70 0C-80-30-52-66-14-72S60-58 70-24C76-4 60 8 30 10S-62 14-70 0z"/>
    <path class="rock-top" d="M-54-34C-42-56-14-66 14-62S52-48 54-38C20-50-20-48-54-34z"/>
    <path class="barnacles" d="M-40-12h0M-28-5h0M-27-19h0M42-14h0"/>
  </g>
}

view Weed(x: Int, y: Int) {
  <g transform="translate({x} {y})">
    <g class="weed">
      <path d="M0 0C-24-30 4-52-16-92C16-62-4-34 8 0z"/>
      <path d="M6 0C14-24 34-34 30-70C50-34 24-22 16 0z"/>
      <path d="M-6 0C-30-10-26-34-44-48C-14-42-14-18 2 0z"/>
    </g>
  </g>
}

view Starfish(x: Int, y: Int) {
  <g transform="translate({x} {y}) rotate({x})">
    <path class="starfish" d="M0-20L5-6 19-6 8 3 12 17 0 8-12 17-8 3-19-6-5-6z"/>
    <path class="barnacles" d="M0 0h0"/>
  </g>
}
