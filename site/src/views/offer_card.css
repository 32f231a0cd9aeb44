.offer {
  display: grid;
  grid-template-columns: 5.5rem minmax(0, 1fr) auto;
  gap: 0.6rem;
  align-items: center;
  padding: 0.5rem;
  border-radius: 0.6rem;
  background: var(--tray);
}

.picture { height: 5rem; }
p { display: grid; margin: 0 0 0.4rem; line-height: 1.25; }
.row { --gap: 0.4rem; }
.close { align-self: start; }
