.help { width: 38rem }
h2 { margin: 0; font-size: 18px }
ol { display: grid; gap: 10px; margin: 14px 0; padding-left: 20px }

ul {
  display: grid;
  grid-template-columns: 1fr 1fr;
  gap: 10px;
  margin: 0;
  padding: 12px;
  border-radius: 8px;
  background: var(--paper);
}

ul li { display: flex; align-items: center; gap: 8px; margin: 0; font-size: 13px }
