h2 { margin: 0.25rem 0.25rem 0.6rem; font-size: 1.15rem }
.choice { display: grid; padding-block: 0.35rem }
