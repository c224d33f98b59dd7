/* This box scrolls in place of the field's own, so that a problem's link can bring its line into view. */
#editor { --code-min-height: 60dvh; --code-max-height: none; max-height: 72dvh; overflow-y: auto; border-radius: var(--radius) }

pre { margin: 0; font-size: 0.75rem; white-space: pre-wrap }
.problems, .refusals { display: grid; gap: 0.6rem; max-height: 40dvh; margin: 0; padding: 0; overflow: auto; list-style: none }
.problems li, .refusals li { padding-left: 0.6rem; border-left: 3px solid var(--wood); overflow-wrap: anywhere }
.problems .blocking { border-color: var(--destructive) }
.refusals p { margin: 0 }
