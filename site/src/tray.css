.tray {
  display: grid;
  gap: 0.5rem;
}

.kinds {
  display: grid;
  grid-template-columns: repeat(7, minmax(0, 1fr));
  align-items: center;
  gap: 4px;
  color: var(--dim);
  text-align: center;
}

.kinds button {
  height: auto;
  padding: 0;
  overflow: hidden;
  border: 0;
  border-radius: 8px;
}

canvas {
  width: 100%;
  max-width: 3rem;
}

small { font-size: 0.7rem }

.selection {
  display: flex;
  align-items: center;
  gap: 0.4rem;
}

.note {
  flex: 1;
  color: var(--dim);
  font-size: 0.8rem;
  line-height: 1.2;
}

#selected {
  display: flex;
  align-items: center;
}

.selection button[aria-pressed=true] {
  color: var(--night);
  background: var(--gold);
}
