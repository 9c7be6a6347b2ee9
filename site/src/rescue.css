/* A tick can bring the warning or take it away, so it floats, and moves no row of the table. */
@media screen {
  .saving-alert {
    position: fixed;
    inset: auto 0.5rem 0.5rem;
    z-index: 30;
    max-width: 72rem;
    margin-inline: auto;
    border: 1px solid var(--left-out);
    background: color-mix(in oklab, var(--left-out) 10%, var(--card));
    box-shadow: 0 6px 20px -6px rgb(0 0 0 / 0.45);
  }
}
