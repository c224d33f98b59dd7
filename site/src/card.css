.loop {
  --thread: var(--proposed);
  display: flex;
  flex-direction: column;
  gap: 0.75rem;
}

.loop.asked { --thread: var(--asked) }

.loop.locked {
  --thread: var(--locked);
  border-color: var(--locked);
  background: color-mix(in srgb, var(--locked) 5%, var(--paper));
}

header { display: flex; align-items: center; gap: 0.6rem }
h3 { margin: 0; font-size: 1.25rem }

.state {
  padding: 0.05rem 0.55rem;
  border: 1px dashed;
  border-radius: 1rem;
  color: var(--thread);
  font-size: 0.75rem;
  font-weight: 600;
}

.locked .state { border-style: solid }
ol { display: grid; gap: 0.5rem; margin: 0; padding: 0; list-style: none }
li { display: flex; align-items: center; gap: 0.6rem }
li div { display: grid; flex: 1; line-height: 1.3; overflow-wrap: anywhere }
footer { display: flex; gap: 0.25rem; margin-top: auto; padding-top: 0.25rem }
.lock { flex: 1 }
