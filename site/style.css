@import "stet/look";

@palette { color: #c8401f; gray: warm }

:root {
  --radius: 0.625rem;
  --font-size: 15px;
  --font-heading: "Iowan Old Style", Charter, Georgia, "Liberation Serif", serif;
  --font-till: ui-monospace, "SF Mono", Menlo, Consolas, "DejaVu Sans Mono", monospace;
  --table: light-dark(#f6efe3, #1b1714);
  --paper: light-dark(#fffefa, #2b2622);
  --saving: light-dark(#1c6f43, #7bd6a2);
  --claim: light-dark(#b4231a, #ff9b8f);
  --caution: light-dark(#fbe9bd, #4a3a16);
  --choice: light-dark(#f1e9db, #443c35);
  --asking: light-dark(#8a5a00, #f2c260);
}

html,
body {
  background: var(--table);
}

.app {
  max-width: 84rem;
  margin-inline: auto;
  padding: 0 clamp(0.75rem, 3vw, 2rem) 3rem;
}

.bar {
  display: flex;
  flex-wrap: wrap;
  align-items: center;
  gap: 0.5rem 1.5rem;
  padding-block: 1rem 1.25rem;

  h1 {
    display: flex;
    align-items: center;
    gap: 0.5rem;
    margin: 0;
    font-size: 1.3rem;

    svg {
      color: var(--primary-text);
    }
  }
}

/* A strip of till roll, torn off along the bottom. */
.paper {
  position: relative;
  margin-bottom: 0.5rem;
  background: var(--paper);
  filter: drop-shadow(0 1px 1px #0003) drop-shadow(0 6px 12px #0001);

  &::after {
    position: absolute;
    inset: 100% 0 auto;
    height: 0.5rem;
    background: conic-gradient(from -45deg at bottom, var(--paper) 90deg, transparent 0) 0 0 / 1rem 100% round;
    content: "";
  }
}

.next {
  display: flex;
  flex-wrap: wrap;
  justify-content: center;
  gap: 0.75rem;

  button {
    min-height: 2.75rem;
    padding-inline: 1.25rem;
    font-size: 1rem;
  }
}

.steps {
  counter-reset: step;
  border: 0;

  /* The last is the running tab, which isn't a step of any one lunch. */
  [role="tab"]:not(:last-child)::before {
    margin-right: 0.1rem;
    color: var(--muted-foreground);
    content: counter(step) "." / "";
    counter-increment: step;
  }
}

/* On a phone the tools join the title, and the steps get a row of their own. */
@media (width < 46rem) {
  .bar {
    column-gap: 0.25rem;

    h1 {
      font-size: 1rem;
    }
  }

  .steps {
    flex-basis: 100%;
    order: 1;
  }

  .tools {
    gap: 0;
  }
}

/* Anything that belongs to one person sets --hue, and takes its colors from these. */
.tinted {
  --dye: light-dark(oklch(0.62 0.15 var(--hue)), oklch(0.72 0.13 var(--hue)));
  --fill: light-dark(oklch(0.81 0.11 var(--hue)), oklch(0.45 0.1 var(--hue)));
  --ink: light-dark(oklch(0.42 0.11 var(--hue)), oklch(0.85 0.09 var(--hue)));
  --tint: light-dark(oklch(0.91 0.055 var(--hue)), oklch(0.34 0.06 var(--hue)));
}

.face {
  flex: none;
  width: 1.65rem;
  height: 1.65rem;
  background: var(--ink);
  box-shadow: 0 0 0 2px var(--paper);
  color: var(--paper);
  font: 700 0.72rem var(--font-sans);
}

.tools {
  display: flex;
  gap: 0.25rem;
  margin-inline-start: auto;
}

.editor {
  display: grid;
  gap: 1rem;
  width: min(28rem, 100vw - 1.5rem);

  > * {
    margin: 0;
  }

  h2 {
    font-family: var(--font-till);
    overflow-wrap: anywhere;
  }

  /* Its title is a sentence, and not a line of the receipt. */
  &.worded h2 {
    font-family: var(--font-sans);
  }

  .arrivals {
    display: grid;
    grid-template-columns: 1fr 1fr;
    gap: 0.5rem;
  }

  .picker {
    display: grid;
    gap: 0.375rem;
  }
}
