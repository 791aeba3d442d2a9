@import "stet/look";
@import "./layout.css";

@palette { color: #ffd166 }

/* It's always night in the toy house. Plus and minus match paint/brush.stet. */
:root, .dark {
  --night: #191528;
  --panel: #252039;
  --raised: #352e50;
  --cream: #fff4dc;
  --dim: #bdb3d4;
  --gold: #ffd166;
  --plus: #ff8a6b;
  --minus: #6cc5ff;
  --good: #9be3b5;
  --bad: #ff9db0;
  --radius: 12px;
  --font-size: 15px;
  --font-sans: ui-rounded, system-ui, sans-serif;
  --font-heading: "Iowan Old Style", Palatino, Georgia, serif;
}

html { background: var(--night) }
body { background: radial-gradient(120% 90% at 35% 30%, #2a2345, var(--night)) }

.house {
  color: var(--cream);
  background: none;
}

h1 svg {
  color: var(--gold);
  fill: var(--gold);
}

aside {
  border-radius: 16px;
  background: var(--panel);
}

button:not(.primary, .ghost, .plain) {
  background: var(--raised);
}

/* The notice of a failed save is outside the house, and the look draws its button as a link. */
#notices button {
  padding: 0.3rem 0.75rem;
  color: var(--cream);
  text-decoration: none;
}

.eyebrow {
  color: var(--gold);
  font-size: 0.75rem;
  font-weight: 700;
  letter-spacing: 0.08em;
  text-transform: uppercase;
}

dialog {
  color: var(--cream);
  background: var(--panel);
}

dialog header {
  display: flex;
  align-items: center;
  justify-content: space-between;
}

h2, dialog h2 {
  font-family: var(--font-heading);
  font-size: 1.7rem;
}

/* The notice of a refused hint would cover Hint and Shove in its usual corner. */
.house:has(.basket) .toasts { --toasts-inset: auto auto 1rem 1rem }

/* A notice needs only its ×, and not the blank button that notice.stet has to give it. */
.toast button:empty { display: none }

.tally {
  color: var(--gold);
  font-variant-numeric: tabular-nums;
}
