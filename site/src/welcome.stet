// What a visitor sees: a scrap of chart, and the sign-in form.
import ./sign_in { SignInForm }

pub view Welcome() {
  <main class="welcome">
    <Chart/>
    <div class="stack">
      <hgroup>
        <h1>"Is the Dredger Still There"</h1>
        <p>"The chart office's follow-up book for temporary notices."</p>
      </hgroup>
      <SignInForm/>
    </div>
  </main>
}

// Each is an x, a y and a depth.
const soundings = [
  (250, 215, 3), (150, 400, 2), (400, 170, 4), (120, 560, 4), (215, 640, 8), (545, 265, 9),
  (330, 690, 14), (520, 560, 17), (440, 650, 21), (550, 730, 26), (90, 730, 7), (560, 430, 12),
]

view Chart() {
  <svg viewBox="0 0 600 800" preserveAspectRatio="xMidYMid slice" aria-hidden="true">
    <path
      class="shallow"
      d="M0 0H600V330C520 340 500 450 430 510S300 580 270 650 240 760 200 800H0Z"
    />
    <path class="shoal" d="M0 0H600V200C500 230 440 200 370 260S230 330 200 430 190 600 0 660Z"/>
    <path
      class="land"
      d="M0 0H600V90C520 130 450 70 370 110S290 160 230 160L150 250 245 315 237 327 138 262C80 320 130 420 0 480Z"
    />
    <path class="grid" d="M0 200H600M0 400H600M0 600H600M200 0V800M400 0V800"/>
    for (x, y, depth) in soundings key (x, y) {
      <text class="sounding" x={x} y={y}>"{depth}"</text>
    }
    <path class="works" d="M245 375L410 305 475 445 305 520Z"/>
    <path class="vessel" d="M335 375h50l-9 13h-33ZM346 375v-11h13v11M368 375l17-24 4 17"/>
    <text class="caution" x="360" y="420">"Dredging in progress"</text>
    <text class="caution" x="360" y="442">"(see Note)"</text>
  </svg>
}
