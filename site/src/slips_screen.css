.picker { flex: 0 1 24rem }
.slips { display: grid; grid-template-columns: repeat(auto-fill, minmax(min(22rem, 100%), 1fr)); gap: 1rem }

/* A slip is paper in dark mode too. Its edge is a border, since backgrounds often aren't printed. */
.slip {
  display: grid;
  grid-template: auto 1fr auto / minmax(0, 1fr) auto;
  gap: 0.75rem;
  padding: 0.9rem 1rem;
  border: 5px solid;
  border-image: repeating-linear-gradient(-45deg, #b4492f 0 10px, #fff 10px 18px, #1f6b5c 18px 28px, #fff 28px 36px) 5;
  background: #fff;
  color: #241c18;
  line-height: 1.3;
  overflow-wrap: anywhere;
  break-inside: avoid;
}

.slip p { margin: 0 }
.slip small { display: block; color: #6b5f57; font-size: 0.65rem; letter-spacing: 0.1em; text-transform: uppercase }
.slip footer { grid-column: 1 / -1; padding-top: 0.6rem; border-top: 1px dashed #9a8d82; font-size: 0.8rem }
.from { font-size: 0.8rem }
.to { grid-column: 1 / -1; padding-left: 22%; font-size: 1.1rem }
.address { white-space: pre-line }
.address.blank::before, .address.blank::after { content: ""; display: block; height: 1.5em; border-bottom: 1px solid #9a8d82 }

.stamp {
  display: grid;
  place-items: center;
  align-self: start;
  gap: 0.2rem;
  padding: 0.45rem 0.6rem;
  border: 2px dotted #9a8d82;
  font: 700 0.85rem var(--font-heading);
  rotate: 3deg;
}

@media print {
  .slips { grid-template-columns: 1fr 1fr; gap: 5mm }
}
