@media screen {
  .page { display: grid; grid-template-columns: minmax(0, 1fr); gap: 1rem; max-width: 84rem; margin: auto; padding: 1.25rem clamp(0.9rem, 2.5vw, 2rem) 8rem }
}

/* Every tab stays in view on a phone, since some have counts. */
.page :global([role=tablist]) { flex-wrap: wrap; row-gap: 0 }

h1 { display: flex; align-items: center; gap: 0.4em; margin: 0; font-size: clamp(1.25rem, 4.5vw, 1.9rem) }
h1 img { width: 1.15em; height: 1.15em }

/* The welcome is a patch of cloth, with stitching round its edge. */
.welcome {
  padding: 1rem 1.4rem;
  border-radius: 14px;
  outline: 1.5px dashed #ffffff59;
  outline-offset: -6px;
  background: #21504a;
  color: #f3ecdf;
}

.welcome p { flex: 1 1 20rem; margin: 0 }
.welcome strong { display: block; font: italic 400 1.3rem/1.3 var(--font-heading) }
.welcome button { background: #f3ecdf; color: #21504a }
