// The sky over the race, and the bank of moss under it.
import ../../share/moves { Weather }

// `weather` is the last day's, or none before any day has passed.
pub view Sky(weather: Weather?, children: view()) {
  <div class="sky {weather?.name else "dawn"}">
    <div class="sun"></div>
    if weather is some(:wet) { <Rain/> }
    <Bank/>
    <div class="words">children()</div>
  </div>
}

// Spreads things about so that they look scattered, but are in the same places each time.
fn scatter(index: Int, range: Int) -> Int { (index * index * 37 + index * 61) % 101 * range / 101 }

view Rain() {
  <div class="rain">
    for drop in 0..48 key drop {
      <i
        style.left="{drop * 2 + scatter(drop, 4)}%"
        style.animation-delay="{-scatter(drop, 1300)}ms"
      ></i>
    }
  </div>
}

view Bank() {
  <svg class="bank" viewBox="0 0 1200 70" preserveAspectRatio="xMidYMax slice" aria-hidden="true">
    for stalk in 0..22 key stalk {
      (x, top) = (stalk * 56 + scatter(stalk, 40), 20 + scatter(stalk + 5, 20))
      <path class="stalk" d="M{x} 70Q{x - 3} {top + 6} {x + 6} {top}"/>
      <ellipse class="capsule" cx={x + 9} cy={top} rx="5" ry="2.6"/>
    }
    for tuft in 0..50 key tuft {
      <circle class="far" cx={tuft * 25} cy="72" r={16 + scatter(tuft, 14)}/>
    }
    for tuft in 0..68 key tuft {
      <circle class="near" cx={tuft * 18} cy="74" r={11 + scatter(tuft + 9, 9)}/>
    }
  </svg>
}
