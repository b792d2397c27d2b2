// The manual's drawings.
import ../rules/deductions { low_band, low_percent, top_percent }
import ../rules/money { dollars }
import ../rules/week { to_hours }

pub view QuarterHours() {
  <figure class="dials">
    for minutes in [15, 30, 45] {
      <div>
        <svg viewBox="-11 -11 22 22" aria-hidden="true">
          <circle
            class="sweep"
            r="5"
            pathLength="60"
            stroke-dasharray="{minutes} 60"
            transform="rotate(-90)"
          />
          <circle class="outline" r="10"/>
        </svg>
        <span>"{minutes} min "<b>"{to_hours(minutes)} h"</b></span>
      </div>
    }
  </figure>
}

pub view TaxTanks() {
  <figure>
    <svg viewBox="0 0 300 92" role="img" aria-label="Three tanks, each spilling into the next">
      <path class="stream" d="M0 4h14q6 0 6 6v10M88 19h22q6 0 6 6v10M192 35h22q6 0 6 6v38"/>
      <Tank x={4} y={10} depth={40} title="Free tank" detail="0%, by code"/>
      <Tank
        x={108}
        y={26}
        depth={40}
        title="Low tank"
        detail="{low_percent}% of {dollars(low_band)}"
      />
      <Tank x={210} y={42} depth={10} title="Overflow" detail="{top_percent}% of rest"/>
    </svg>
    <figcaption>"Each tank fills before the next gets a cent."</figcaption>
  </figure>
}

view Tank(x: Int, y: Int, depth: Int, title: Str, detail: Str) {
  <g transform="translate({x} {y})">
    <rect class="liquid" y={47 - depth} width="86" height={depth}/>
    <path class="outline" d="M0 0v47h86v-35m0-6v-6"/>
    <text class="tank-title" x="46" y="21">{title}</text>
    <text x="45" y="34">{detail}</text>
  </g>
}
