// The scenery behind the fish, which never moves.
import ../sea/vector { sea_height, sea_width }

// Each shaft of light is where it meets the surface, and how wide it is there.
const light_shafts = [(170, 46), (300, 90), (470, 34), (560, 110), (790, 50)]

// Each clump of weed is where it's rooted, and how tall it is.
const weeds = [(46, 190), (92, 130), (150, 90), (700, 70), (1010, 110), (1090, 200), (1146, 150)]

pub view Reef() {
  <svg viewBox="0 0 {sea_width} {sea_height}" preserveAspectRatio="none" aria-hidden="true">
    <linearGradient id="daylight" x2="0" y2="1">
      <stop offset="0" stop-color="#bff4f2" stop-opacity="0.11"/>
      <stop offset="1" stop-color="#bff4f2" stop-opacity="0"/>
    </linearGradient>
    for i, (x, width) in light_shafts key i {
      <path class="light" d="M{x} 0h{width}L{x * 2 + width * 2 - 330} 560h{-width * 2}z"/>
    }
    <path
      class="far"
      d="M0 540q60-46 130-18t120 22 130 20 170 16 160-22 150-26 130-34 210-8V660H0z"
    />
    for i, (x, height) in weeds key i { <Weed x={x} height={height}/> }
    <path class="near" d="M0 596q50-30 110-4t130 26 200 18 220-4 180-4 170-30 190-6V660H0z"/>
  </svg>
}

view Weed(x: Int, height: Int) {
  for blade in -1..=1 {
    rise = height * (5 - 2 * blade.abs()) / 10
    <path
      class="weed"
      d="M{x + blade * 9} 650q{blade * 10 - 14} {-rise / 2} {blade * 9} {-rise}t{blade * 7} {-rise}"
    />
  }
}
