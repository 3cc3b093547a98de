// The park behind the coaster.
import ./shapes { ground }

pub view Scenery() {
  <defs>
    <linearGradient id="sky" x1="0" y1="0" x2="0" y2="1">
      <stop offset="0" stop-color="#a9dbe6"/>
      <stop offset="0.55" stop-color="#eef1dc"/>
      <stop offset="0.9" stop-color="#ffd9ae"/>
    </linearGradient>
  </defs>
  <rect width="1200" height="720" fill="url(#sky)"/>
  <circle cx="1070" cy="105" r="70" fill="#fff6cf" opacity="0.45"/>
  <circle cx="1070" cy="105" r="44" fill="#fff3b8"/>
  <Cloud x={130} y={95} scale={1.1}/>
  <Cloud x={610} y={62} scale={0.7}/>
  <Cloud x={930} y={150} scale={0.9}/>
  <path d="M0,590 Q150,490 330,570 T700,560 T1200,540 V720 H0Z" fill="#d5dfc0"/>
  <FerrisWheel/>
  <path d="M0,630 Q220,590 450,640 T900,635 T1200,625 V720 H0Z" fill="#b9d6a5"/>
  for x in [28, 62, 330, 760, 796, 1172] {
    <ellipse cx={x} cy={656 - x % 7} rx="15" ry={26 + x % 7} fill="#93c08d"/>
  }
  <rect y={ground} width="1200" height="40" fill="#6fae6c"/>
  <rect y={ground} width="1200" height="5" fill="#5a9a5e"/>
}

view Cloud(x: Int, y: Int, scale: F64) {
  <path
    transform="translate({x} {y}) scale({scale})"
    d="M-60,20 a20,20 0 0 1 4,-39 a30,30 0 0 1 54,-14 a24,24 0 0 1 40,14 a20,20 0 0 1 12,39Z"
    fill="white"
    opacity="0.7"
  />
}

view FerrisWheel() {
  <g transform="translate(1010 525)" stroke="#c9b9c4" stroke-width="2" fill="none">
    <path d="M-32,105 L0,0 L32,105" stroke-width="4"/>
    <circle r="62"/>
    for spoke in 0..10 {
      <g transform="rotate({spoke * 36})">
        <path d="M0,0 H62"/>
        <circle cx="62" r="6" fill="#e8cdd0"/>
      </g>
    }
  </g>
}
