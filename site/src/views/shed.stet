// The shed, with the first `approved` of the cases built.
pub view Shed(approved: Int) {
  <svg class="shed" viewBox="0 0 240 180" role="img" aria-label="The site as it now stands">
    <rect width="240" height="180" fill="#cfe6ee"/>
    <circle cx="204" cy="34" r="16" fill="#f7d867"/>
    <path d="M0 132q70 -22 130 -6t110 -6v60h-240z" fill="#8fb56a"/>
    if approved == 0 {
      <path class="pegged" d="M62 152v-74l58 -38l58 38v74z"/>
    } else {
      <path d="M62 152v-74l58 -38l58 38v74z" fill="#b5763f"/>
      <path d="M62 92h116M62 107h116M62 122h116M62 137h116M64 77h112M88 62h64" stroke="#8d5529"/>
      <path d="M52 84l68 -45l68 45" fill="none" stroke="#4b3a35" stroke-width="9"/>
    }
    if approved > 1 {
      <rect x="76" y="92" width="34" height="60" fill="#2f6a57"/>
      <circle cx="104" cy="124" r="2.5" fill="#f7d867"/>
    }
    if approved > 2 {
      <path
        d="M128 92h36v30h-36zM146 92v30M128 107h36"
        fill="#fbe9a0"
        stroke="white"
        stroke-width="3"
      />
    }
    if approved > 3 {
      <path d="M192 160q-3 -18 5 -24l-3 -16l7 5h6l7 -5l-2 16q8 8 5 24z" fill="#2a2420"/>
      <path d="M215 158q16 0 12 -16" fill="none" stroke="#2a2420" stroke-width="4"/>
      <path d="M200 130h3M207 130h3" stroke="#f7d867" stroke-width="2"/>
    }
    if approved > 4 {
      <path
        d="M134 146h18v16h-18zM152 150q10 4 0 8"
        fill="white"
        stroke="#4b3a35"
        stroke-width="1.5"
      />
      <path d="M140 142q-4 -4 0 -7t0 -7M147 142q-4 -4 0 -7t0 -7" fill="none" stroke="white"/>
    }
    if approved > 5 {
      <path d="M10 166l34 -26M14 126l36 40" stroke="#4b3a35" stroke-width="3"/>
      <path d="M14 126q6 30 32 16" fill="none" stroke="#c2261f" stroke-width="7"/>
    }
  </svg>
}
