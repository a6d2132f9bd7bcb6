// The drawing of a tardigrade. Each seat has its own color, which style.css sets.

pub type Pose = awake | curled

pub view Tardigrade(seat: Int, pose: Pose = :awake, ...svg) {
  <svg class="tardigrade seat-{seat}" viewBox="0 0 100 64" aria-hidden="true" ...>
    <ellipse class="shadow" cx="50" cy="60" rx={if pose is :awake { 38 } else { 25 }} ry="3.5"/>
    match pose {
      :awake => <Standing/>
      :curled => <Curled/>
    }
  </svg>
}

view Standing() {
  <g class="standing">
    for x in [24, 40, 56, 71] key x {
      <path class="far" d="M{x} 40v13a4.5 4.5 0 0 0 9 0v-13z"/>
    }
    <path class="far" d="M88 29h6a3 3 0 0 1 3 3v5a3 3 0 0 1-3 3h-6z"/>
    for x in [14, 31, 48, 64] key x {
      <path class="skin" d="M{x} 40v13a5.5 5.5 0 0 0 11 0v-13z"/>
      <path class="line" d="M{x + 3} 58l1 3M{x + 6} 58.5l1.5 2.5M{x + 9} 57l2 2.5"/>
    }
    <path
      class="skin"
      d="M6 35C5 22 14 14 25 15C29 9 39 8 44 11C50 7 60 8 64 13C78 11 91 20 91 33C91 44 82 49 70 48C56 51 36 51 22 49C12 48 7 43 6 35z"
    />
    <path class="line" d="M25 15c-4 8-4 17-1 25M44 11c-4 9-4 20-1 30M64 13c-4 8-4 18-2 26"/>
    <path class="shine" d="M13 25c2-3 4-5 7-5M30 17c2-2 5-3 8-3M49 15c3-2 6-2 9-1"/>
    <circle class="cheek" cx="76" cy="37" r="4"/>
    <circle class="eye" cx="80" cy="28" r="3"/>
    <circle fill="white" cx="81" cy="27" r="1"/>
  </g>
}

// A tardigrade that has curled up is called a tun.
view Curled() {
  <g class="curled">
    <path class="skin" d="M24 42C24 26 35 18 50 18S76 26 76 42C76 55 66 60 50 60S24 55 24 42z"/>
    <path class="line" d="M36 22c-5 11-5 24 0 36M46 18.5c-4 13-4 27 0 41M56 19c-3 13-3 27 0 40"/>
    <path class="shine" d="M60 24c4 1 7 3 9 6"/>
    <circle class="cheek" cx="64" cy="48" r="3.5"/>
    <path class="lid" d="M62 39c2 3 6 3 8 0"/>
  </g>
  <path class="snore" d="M76 14h7l-7 8h7"/>
  <path class="snore late" d="M87 3h9l-9 10h9"/>
}
