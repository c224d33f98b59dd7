@media screen {
  .page { display: grid; grid-template-columns: minmax(0, 1fr); gap: 1rem; max-width: 84rem; margin: auto; padding: 1.25rem clamp(0.9rem, 2.5vw, 2rem) 4rem }
}

h1 { margin: 0; font-size: clamp(1.25rem, 4.5vw, 1.9rem) }
