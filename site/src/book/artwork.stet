// Made-up artwork that stands in for the customer's pages.

const ink = "#26222e"

// A comic's panel, on a page that's 100 wide and 141 high.
data Panel { x: Int, y: Int, width: Int, height: Int }

fn panel(x: Int, y: Int, width: Int, height: Int) -> Panel { Panel { x, y, width, height } }

const panel_layouts: List<List<Panel>> = [
  [panel(8, 8, 84, 58), panel(8, 70, 40, 48), panel(52, 70, 40, 48)],
  [panel(8, 8, 36, 44), panel(48, 8, 44, 44), panel(8, 56, 84, 62)],
  [panel(8, 8, 46, 110), panel(58, 8, 34, 53), panel(58, 65, 34, 53)],
]

// Neighboring pages get different panels, so that a reader can see that a page has turned.
pub view ComicPage(number: Int) {
  for i, box in panel_layouts[number % panel_layouts.size] key i {
    <svg
      x={box.x}
      y={box.y}
      width={box.width}
      height={box.height}
      viewBox="0 0 100 100"
      preserveAspectRatio="xMidYMid slice"
    >
      <Motif index={number * 2 + i}/>
    </svg>
    <rect x={box.x} y={box.y} width={box.width} height={box.height} fill="none" stroke={ink}/>
  }
}

view Motif(index: Int) {
  match index % 5 {
    0 => {
      <rect width="100" height="100" fill="#ffe3a3"/>
      <g transform="translate(50 62)"><Cat/></g>
    }
    1 => {
      <rect width="100" height="100" fill="#4a56a6"/>
      <path d="M58 18a19 19 0 1 0 12 30 17 17 0 0 1-12-30" fill="#ffe27a"/>
      <path d="M0 100V72h14V62h16v16h12V68h14v8h12V58h16v16h16v26" fill="#262a55"/>
    }
    2 => {
      <rect width="100" height="100" fill="#ffd3dc"/>
      <path
        d="M42 30q8-11 16 0l18 30q5 14-9 14H33q-14 0-9-14z"
        fill="white"
        stroke={ink}
        stroke-width="2"
      />
      <path d="M41 59h18v15H41z" fill="#27463c"/>
      <path d="M44 48v2M56 48v2" stroke={ink} stroke-width="3" stroke-linecap="round"/>
    }
    3 => {
      <rect width="100" height="100" fill="#c4ece2"/>
      <path d="M50 50v22a5 5 0 0 1-10 0" fill="none" stroke={ink} stroke-width="2.5"/>
      <path d="M24 52a26 26 0 0 1 52 0q-9-7-17 0-9-7-18 0-8-7-17 0" fill="#e5447a"/>
      <path
        d="m16 20-3 9m72 3-3 9M24 68l-3 9m53-11-3 9M66 8l-3 9"
        stroke="#3b8fc4"
        stroke-width="2"
      />
    }
    else => {
      <rect width="100" height="100" fill="#d6e6ff"/>
      <path
        d="M50 24c36 0 36 42 4 43L40 80l2-14c-28-4-26-42 8-42"
        fill="white"
        stroke={ink}
        stroke-width="2"
      />
      <path
        d="M45 35v13m0 7v1m11-21v13m0 7v1"
        stroke="#f2762e"
        stroke-width="4"
        stroke-linecap="round"
      />
    }
  }
}

// A cat's head and shoulders, centered on its nose.
view Cat() {
  <g stroke={ink} stroke-width="2" stroke-linecap="round" stroke-linejoin="round">
    <path d="M-17 10q-8 16-8 50h50q0-34-8-50" fill="white"/>
    <path d="M-23-10v-22l14 10q9-2 18 0l14-10v22c8 34-54 34-46 0" fill="white"/>
    <path d="M9-22l14-10v22Q9-10 9-22" fill="#f2762e"/>
    <path d="M-10-6v3M10-6v3M-5 4q3 3 5-1 2 4 5 1M-18 2h-12M18 2h12" fill="none"/>
  </g>
}

pub view Cover() {
  <rect width="100" height="141" fill="#ffc83d"/>
  <circle cx="50" cy="92" r="38" fill="#e5447a"/>
  <g transform="translate(50 96)"><Cat/></g>
  <path d="M0 124h100v20H0z" fill="#0a7366"/>
}

// A picture that's two pages wide. Its subject lies across the middle, so that a split is plain.
pub view Panorama(index: Int) {
  match index % 3 {
    0 => <Whale/>
    1 => <Koi/>
    else => <Mountain/>
  }
}

view Mountain() {
  <rect width="200" height="141" fill="#ffd9b0"/>
  <circle cx="146" cy="42" r="25" fill="#ee4f4f"/>
  <path d="M0 112Q58 90 88 30h24q30 60 88 82v29H0z" fill="#4a56a6"/>
  <path d="M88 30h24q7 14 16 26l-12-6-7 11-9-11-9 11-7-11-12 6q9-12 16-26" fill="white"/>
  <path d="M12 40h34m-24 9h36m96 22h34" stroke="white" stroke-width="5" stroke-linecap="round"/>
  <path d="M0 116h200v25H0z" fill="#262a55"/>
  <path d="M14 115q10-17 36-17h132q5 0 5 5v12z" fill="white"/>
  <path d="M50 104h132" stroke="#262a55" stroke-width="4" stroke-dasharray="8 4"/>
  <path d="M18 111h169" stroke="#0a9c88" stroke-width="2.5"/>
}

view Whale() {
  <rect width="200" height="141" fill="#262a55"/>
  <circle cx="36" cy="28" r="14" fill="#ffe27a"/>
  <path
    d="M70 16h.1M104 26h.1M134 12h.1M186 88h.1M12 64h.1M150 108h.1"
    stroke="white"
    stroke-width="3"
    stroke-linecap="round"
  />
  <path
    d="M22 78c0-44 84-36 116-12 14 8 22 2 24-10q-14-6-14-22 14 2 20 12 8-10 22-8-2 16-16 20c-2 56-152 70-152 20"
    fill="#5fb4e5"
  />
  <path d="M23 84q60 12 126 8c-40 24-118 22-126-8" fill="#e8f6ff"/>
  <path d="M78 88q6 22 26 26-2-16-8-26" fill="#3b8fc4"/>
  <circle cx="50" cy="74" r="3" fill={ink}/>
  <path d="M0 141v-16h20v-8h18v12h30v-7h22v9h30v-10h24v8h22v-14h18v10h16v16z" fill="#e5447a"/>
}

view Koi() {
  <rect width="200" height="141" fill="#8fd8cc"/>
  <path
    d="M0 22q25-12 50 0t50 0 50 0 50 0M0 120q25-12 50 0t50 0 50 0 50 0"
    fill="none"
    stroke="white"
    stroke-width="3"
  />
  <path
    d="M78 46q16-22 44-14l-8 18M78 94q10 20 32 18l-6-20M150 70l36-30q-10 30 0 60z"
    fill="#ffc83d"
  />
  <path d="M16 70c24-42 104-30 142 0-38 30-118 42-142 0" fill="white"/>
  <path
    d="M62 43q20-3 40 3 12 26-10 34-30 0-30-37M116 50q24 8 42 20-16 12-34 18-10-18-8-38"
    fill="#ee4f4f"
  />
  <circle cx="38" cy="65" r="3.5" fill={ink}/>
}
