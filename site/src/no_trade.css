.member { display: grid; gap: 0.5rem; overflow-wrap: anywhere }
h3 { margin: 0; font: 600 0.9rem var(--font-sans) }
.garment { display: flex; gap: 0.6rem }
.garment div { display: grid; line-height: 1.3 }
.hint { margin-top: 0.3rem; color: var(--locked) }
.garment button { justify-self: start; height: auto; margin-top: 0.4rem; white-space: normal }
#no-trade { outline: none }
