// The sky and the city behind the hotel. They brighten as the night is used up.

// `progress` is 0 when the night begins, and 1 at dawn.
pub view Sky(progress: F64) {
  <div class="sky" aria-hidden="true" style.--progress={progress}>
    <div class="daybreak"></div>
    <svg viewBox="0 0 1600 900" preserveAspectRatio="xMidYMax slice">
      <g class="stars">
        for star in 0..110 {
          <circle
            cx={scatter(star, 1600)}
            cy={scatter(star + 500, 680)}
            r={0.7 + F64(star % 3) * 0.4}
          />
        }
      </g>
      <path class="moon" d="M250 170a44 44 0 1 0 40 66a38 38 0 0 1-40-66z"/>
      <circle class="sun" cx="270" cy="930" r="80"/>
      for block in 0..27 { <Block number={block}/> }
    </svg>
  </div>
}

view Block(number: Int) {
  left = number * 60 - 10
  top = 810 - scatter(number + 40, 170)

  <g class="block" class.far={number % 2 == 0}>
    <rect x={left} y={top} width="68" height={900 - top}/>
    for lamp in 0..4 {
      <rect
        class="lamp"
        x={left + 10 + 12 * scatter(number * 4 + lamp, 4)}
        y={top + 12 + 18 * scatter(number * 4 + lamp + 200, 6)}
        width="4"
        height="7"
      />
    }
  </g>
}

// A number below `size` that looks random, but is the same on every visit.
fn scatter(seed: Int, size: Int) -> Int { (seed * seed * 7919 + seed * 104_729) % 10_007 % size }
