.loop {
  --thread: var(--proposed);
  display: flex;
  flex-direction: column;
  gap: 0.75rem;
}

.loop.asked { --thread: var(--asked) }

.loop.locked {
  --thread: var(--locked);
  border-color: var(--locked);
  background: color-mix(in srgb, var(--locked) 5%, var(--paper));
}

header { display: flex; align-items: center; gap: 0.6rem }
h3 { margin: 0; font-size: 1.25rem }

.state {
  padding: 0.05rem 0.55rem;
  border: 1px dashed;
  border-radius: 1rem;
  color: var(--thread);
  font-size: 0.75rem;
  font-weight: 600;
}

.locked .state { border-style: solid }
ol { display: grid; gap: 0.5rem; margin: 0; padding: 0; list-style: none }
li { display: flex; align-items: center; gap: 0.6rem }
li div { display: grid; flex: 1; line-height: 1.3; overflow-wrap: anywhere }

.yeses { display: flex; flex-wrap: wrap; gap: 0.3rem }
.yeses p { flex-basis: 100%; margin: 0; font-size: 0.8rem }
.tally { color: var(--foreground) }
.yeses button { height: auto; max-width: 100%; border: 1px solid var(--border); background: none; white-space: normal; overflow-wrap: anywhere }
.yeses [aria-pressed=true] { border-color: var(--locked); background: color-mix(in srgb, var(--locked) 14%, transparent); color: var(--locked); opacity: 1 }

footer { display: flex; gap: 0.25rem; margin-top: auto; padding-top: 0.25rem }
.lock { flex: 1 }
