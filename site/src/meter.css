.readout {
  display: grid;
  grid-template-columns: repeat(auto-fit, minmax(min(15rem, 100%), 1fr));
  gap: 0.5rem 2rem;
  padding: 0.6rem 1rem;
  border-radius: 14px;
  background: var(--panel);
}

.meter, .replay {
  display: flex;
  align-items: center;
  gap: 0.75rem;
}

span { color: var(--dim) }

.meter { --kind: var(--cream) }
.meter.plus { --kind: var(--plus) }
.meter.minus { --kind: var(--minus) }

b {
  min-width: 2.3rem;
  color: var(--kind);
  font-size: 1.5rem;
  line-height: 1.3;
  text-align: center;
}

.cells {
  display: flex;
  flex: 1;
  align-items: center;
  gap: 3px;
}

i {
  flex: 1;
  height: 1.1rem;
  border-radius: 3px;
  background: var(--raised);
}

i.zero {
  flex: 0 0 3px;
  height: 1.6rem;
  background: var(--dim);
}

i.lit {
  background: var(--kind);
  box-shadow: 0 0 8px var(--kind);
}

input {
  flex: 1;
  min-width: 0;
}
