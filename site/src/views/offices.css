/* On a phone that's held sideways, all four show without scrolling. */
@media (max-height: 540px) and (min-width: 530px) {
  .drawers { grid-template-columns: 1fr 1fr; }
}
