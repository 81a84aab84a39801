header {
  display: flex;
  flex-wrap: wrap;
  gap: 8px;
  align-items: center;
}

hgroup { flex: 1 1 300px }
h1 { margin: 0; font-size: 1.4rem; letter-spacing: -0.01em }
hgroup p { margin: 0; font-size: 0.88rem; line-height: 1.3 }

.levels { display: flex; flex-wrap: wrap; gap: 8px; align-items: center }

@media (max-width: 740px) {
  hgroup { flex-basis: 100% }
  .levels { margin-right: auto }
}
