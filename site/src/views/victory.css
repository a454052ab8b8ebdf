.victory {
  display: grid;
  gap: 8px;
  align-content: space-between;
  min-height: 184px;
  padding: 14px;
  border: 1px solid #ffc93366;
  border-radius: var(--radius);
  background: linear-gradient(160deg, #ffc9332b, #ffc9330a);
  animation: arrive 0.4s ease-out;
}

@keyframes arrive { from { opacity: 0; translate: 0 10px } }

h2 { display: flex; justify-content: space-between; align-items: center; margin: 0; font: 700 1.45rem var(--font-heading) }
p { margin: 0 }

.prize { font-size: 1.6rem; animation: pop 0.5s 0.2s backwards cubic-bezier(0.3, 1.8, 0.6, 1) }
@keyframes pop { from { scale: 0 } }

.choices { display: flex; flex-wrap: wrap; gap: 8px }
.choices button { flex: 1; scroll-margin-block: 4px }
.choices .primary { flex-basis: 100%; min-height: 40px; font-weight: 700 }
