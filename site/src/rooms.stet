// The scenery: the neighbor's room upstairs, and the player's below it.
import ./layout { Layout, ceiling_y, floor_y, ground_y, stage_height }
import ./looks { Furniture, Look }

pub view Upstairs(layout: Layout, look: Look) {
  live width = layout.width()

  <g style.color="hsl({look.wall_hue} 27% 30%)">
    <pattern id="wallpaper" width="48" height="48" patternUnits="userSpaceOnUse">
      <path class="glint" d="M0 0h2v48h-2zM25 16l5 8l-5 8l-5 -8z"/>
    </pattern>
    <rect class="wall" width={@width} height={floor_y}/>
    <rect fill="url(#wallpaper)" width={@width} height={floor_y}/>
    <g transform="translate({@width * 0.27} 36)"><NightWindow/></g>
    if not layout.is_narrow {
      <g transform="translate({@width * 0.55} 48)"><Picture/></g>
      <g transform="translate({@width * 0.08} {floor_y})"><Piece furniture={:plant}/></g>
    }
    <rect class="skirting" y={floor_y - 12.0} width={@width} height="12"/>
    <g transform="translate({@width * 0.8} {floor_y})"><Piece furniture={look.furniture}/></g>
  </g>
}

pub view Downstairs(layout: Layout) {
  live width = layout.width()

  <g style.color="#2f2c58">
    <pattern id="stripes" width="40" height="10" patternUnits="userSpaceOnUse">
      <rect class="glint" width="20" height="10" opacity="0.5"/>
    </pattern>
    <rect class="wall" y={ceiling_y} width={@width} height={stage_height - ceiling_y}/>
    <rect fill="url(#stripes)" y={ceiling_y} width={@width} height={ground_y - ceiling_y}/>
    <rect class="skirting" y={ground_y - 12.0} width={@width} height="12"/>
    <g transform="translate({@width * 0.3} {ground_y})"><Sofa/></g>
    <g transform="translate({@width * 0.3 + 125.0} {ground_y}) scale(0.85)">
      <Piece furniture={:lamp}/>
    </g>
    if not layout.is_narrow {
      <g transform="translate({@width * 0.64} 340)"><Picture/></g>
      <g transform="translate({@width * 0.85} {ground_y}) scale(0.85)">
        <Piece furniture={:books}/>
      </g>
    }
    <rect class="boards" y={ground_y} width={@width} height={stage_height - ground_y}/>
  </g>
}

view NightWindow() {
  <path class="night" d="M-42 120v-78a42 42 0 0 1 84 0v78z"/>
  <path class="moon" d="M20 24a13 13 0 1 0 9 19a11 11 0 0 1 -9 -19z"/>
  <path class="glint" d="M-42 120v-28h16v-14h18v24h14v-18h20v12h16v24z"/>
  <path class="frame" d="M-42 120v-78a42 42 0 0 1 84 0v78M0 0v120M-42 62h84M-50 120h100"/>
}

view Picture() {
  <rect class="shade" x="-34" width="68" height="50"/>
  <path class="glint" d="M-34 50l22 -30l14 18l10 -10l22 22zM18 9a5 5 0 1 0 .1 0z"/>
  <rect class="frame" x="-34" width="68" height="50" rx="2"/>
}

// Each piece stands on the origin.
view Piece(furniture: Furniture) {
  match furniture {
    :plant => {
      <path
        class="shade"
        d="M-15 0l-5 -32h40l-5 32zM0 -32q-40 -12 -44 -52q32 10 44 52q-26 -50 -6 -92q18 42 6 92q6 -50 36 -70q2 44 -36 70q26 -28 50 -24q-18 24 -50 24z"
      />
    }
    :clock => {
      <path class="shade" d="M-26 0v-22h6v-92h-6v-28a26 26 0 0 1 52 0v28h-6v92h6v22z"/>
      <circle class="glow" cy="-140" r="16"/>
      <path class="frame" d="M0 -151v11l-7 -5"/>
      <path class="glow" d="M-1 -105h2v48a8 8 0 1 1 -2 0z"/>
    }
    :piano => {
      <path class="shade" d="M-70 0v-98h-4v-8h148v8h-4v98h-10v-14h-120v14z"/>
      <path class="glow" d="M-64 -56h128v10h-128zM-18 -90h17v24h-17zM1 -90h17v24h-17z"/>
      <path class="keys" d="M-58 -53h120"/>
    }
    :lamp => {
      <path class="glint" d="M-28 -112h56l34 112h-124z"/>
      <path class="shade" d="M-2 -112h4v104l18 8h-40l18 -8z"/>
      <path class="glow" d="M-16 -148h32l12 36h-56z"/>
    }
    :books => {
      <rect class="shade" x="-48" y="-132" width="96" height="132" rx="3"/>
      for shelf in 0..3 {
        <path
          class="spines"
          transform="translate(0 {-12 - 40 * shelf}) scale({if shelf == 1 { -1 } else { 1 }} 1)"
          d="M-40 0v-28h9v28zm11 0v-32h7v32zm9 0v-25h11v25zm13 0v-30h8v30zm22 0l-11 -26l7 -3l11 26z"
        />
      }
    }
  }
}

view Sofa() {
  <path
    class="shade"
    d="M-84 0v-8h-6v-48a10 10 0 0 1 14 -8v-6q0 -14 14 -14h124q14 0 14 14v6a10 10 0 0 1 14 8v48h-6v8h-8v-8h-152v8z"
  />
  <path class="glint" d="M-70 -38h68v16h-68zM2 -38h68v16h-68z"/>
  <path
    class="cat"
    d="M14 -38q-2 -22 22 -20l2 -12l7 6h6l7 -6q6 32 -10 32zM16 -40q-18 -2 -16 18h5q-1 -13 11 -13z"
  />
  <path class="eyelids" d="M41 -54q2 2 4 0M50 -54q2 2 4 0"/>
}
