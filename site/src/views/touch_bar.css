div { display: none }

@media screen and (pointer: coarse) {
  div {
    position: fixed;
    inset: auto 0 0;
    z-index: 2;
    display: flex;
    justify-content: space-evenly;
    padding: 0.25rem 0 max(0.25rem, env(safe-area-inset-bottom));
    border-top: 1px solid var(--border);
    background: var(--background);
  }
}
