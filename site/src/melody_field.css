.melody { --gap: 0.6rem }
.melody input { font: 600 1.15rem ui-monospace, Menlo, Consolas, monospace; letter-spacing: 0.15em }
.melody input::placeholder { font: 400 1rem var(--font-sans); letter-spacing: 0 }
.hint { display: flex; align-items: center; justify-content: space-between; gap: 1rem }
.hint p { margin: 0 }

/* The buttons get shorter as the notes go up, as a gangsa's bars do. */
.note-buttons { display: flex; flex-wrap: nowrap; align-items: center; gap: 0.3rem; min-width: 0; margin: 0; padding: 0; border: 0 }
.note {
  flex: 1; display: grid; place-content: center; justify-items: center; min-width: 0; padding: 0;
  border-radius: 6px; color: #3a2605;
  background: linear-gradient(90deg, #cf9d42, #f3d78f 30%, #ecc774 70%, #c08d35);
  box-shadow: 0 2px 0 #8f6419;
}
.note:active { translate: 0 2px; box-shadow: none }
.note b { font-size: 1.25rem }
.note small { color: inherit; font-size: 0.7rem }
.others { display: grid; gap: 0.3rem; margin-inline-start: 0.3rem }
