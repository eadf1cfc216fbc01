import ../rules/attempt { Seals }

pub view SealRow(count: Seals) {
  <span class="seals" role="img" aria-label="{count} of 3 seals">
    for seal in 0..3 {
      <svg viewBox="-12 -12 24 24" class.earned={seal < count}>
        <circle class="scallops" r="9.5"/>
        <circle r="9.5"/>
        <path d="M0 -6l1.6 4.1h4.3l-3.4 2.8l1.2 4.3l-3.7 -2.5l-3.7 2.5l1.2 -4.3l-3.4 -2.8h4.3z"/>
      </svg>
    }
  </span>
}
